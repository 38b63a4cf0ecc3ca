rule "same store means same region"
  for sale in sales, store in stores
  where sale.store = store.code
  then sale.region = store.region

rule "every sale has a store"
  for sale in sales
  where sale.store is known
  then some store in stores with store.code = sale.store
