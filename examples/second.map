# build_id: shop-41
a -> c:
b -> a:
    1:3:void a.a(com.shop.Item):2:4 -> a
    1:3:void a():2 -> a
    4:6:void a(int):3:5 -> a
c -> b:
