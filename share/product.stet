// What the manager says about a product. A form shows the message that follows each `where`.
import json { Json }

pub type ProductName = Text
  where not it.is_blank() and it.char_count() <= 80, "Enter a name of up to 80 characters."

pub type Description = Text where it.char_count() <= 200, "Keep this to 200 characters."

pub type Price = Int where 1 <= it <= 100_000_000, "Enter a price from ₦1 to ₦100,000,000."

pub data Product {
  name: ProductName,
  description: Description = "",
  price: Price,
  category: Category = :food,
  picture: Picture = :parcel,
  is_on_sale: Bool = true,
}

// All of a product is for customers to see, and for the manager to set.
pub Product is Json

pub table Category | label: Str {
  food             | "Foodstuff"
  electronics      | "Electronics"
  home             | "Home"
  fashion          | "Fashion"
  care             | "Beauty and baby"
  other            | "Everything else"
}

// Pictures are emoji, which cost a customer no mobile data.
pub table Picture | emoji: Str | label: Str {
  parcel          | "📦"       | "Parcel"
  rice            | "🍚"       | "Rice"
  yam             | "🍠"       | "Yam"
  pepper          | "🌶️"       | "Pepper"
  noodles         | "🍜"       | "Noodles"
  tin             | "🥫"       | "Tin"
  phone           | "📱"       | "Phone"
  laptop          | "💻"       | "Laptop"
  headphones      | "🎧"       | "Headphones"
  battery         | "🔋"       | "Battery"
  television      | "📺"       | "Television"
  lamp            | "💡"       | "Lamp"
  pot             | "🍲"       | "Pot"
  bed             | "🛏️"       | "Bed"
  dress           | "👗"       | "Dress"
  shirt           | "👕"       | "Shirt"
  shoe            | "👟"       | "Shoe"
  bag             | "👜"       | "Bag"
  watch           | "⌚"       | "Watch"
  lotion          | "🧴"       | "Lotion"
  soap            | "🧼"       | "Soap"
  baby            | "🍼"       | "Baby's bottle"
  book            | "📚"       | "Books"
  ball            | "⚽"       | "Ball"
}
