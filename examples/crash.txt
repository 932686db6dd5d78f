Build-Id: shop-41
b: the last one was sold
    at a.a(SourceFile:3)
    at android.view.View.performClick(View.java:7448)
    at a.a(Unknown Source)
