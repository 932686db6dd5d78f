# build_id: shop-41
com.shop.Cart -> a:
# {"id":"sourceFile","fileName":"Cart.kt"}
    1:3:void add(com.shop.Item):20:22 -> a
    4:4:void com.shop.Item.check():7:7 -> a
    4:4:void add(com.shop.Item):23 -> a
com.shop.Main -> b:
    1:2:void onClick():50:51 -> a
    3:5:void onKey(int):60:62 -> a
com.shop.OutOfStock -> c:
