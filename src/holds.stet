// Which waiting parcels have to stay in the shop.
