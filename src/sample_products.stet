// Products for a manager who wants to try the shop before typing in their own.
import ../share/product { Category, Description, Picture, Price, Product, ProductName }

pub fn all() -> List<Product> {
  [
    sample("Black soap", "Three bars, made in Osogbo", 2_500, :care, :soap),
    sample("Shea butter", "Unrefined, 500 g", 3_800, :care, :lotion),
    sample("Suya spice", "Kano yaji, 400 g jar", 4_200, :food, :pepper),
    sample("Ofada rice", "Stone-free, 5 kg bag", 12_500, :food, :rice),
    sample("Rechargeable lamp", "Twelve hours on one charge", 9_000, :home, :lamp),
    sample("Instant noodles", "Carton of 40, chicken flavor", 11_000, :food, :noodles),
    sample("Adire shirt", "Hand-dyed in Abeokuta", 16_000, :fashion, :shirt),
    sample("Power bank", "20,000 mAh, with two ports", 22_000, :electronics, :battery),
    sample("Ankara dress", "Wax print, with pockets", 28_000, :fashion, :dress),
    sample("Cooking pots", "Set of four, with lids", 45_000, :home, :pot),
    sample("Wireless headphones", "Forty hours of music", 64_000, :electronics, :headphones),
    sample("Smartphone", "Dual SIM, 128 GB", 145_000, :electronics, :phone),
  ]
}

fn sample(
  name: ProductName,
  description: Description,
  price: Price,
  category: Category,
  picture: Picture,
) -> Product {
  Product { name, description, price, category, picture }
}
