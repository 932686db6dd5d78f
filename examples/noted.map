com.shop.Cart -> a:
    4:4:int com.shop.Item.price():7:7 -> a
    4:4:void pay():23 -> a
      # {"id":"com.android.tools.r8.rewriteFrame","conditions":["throws(Ljava/lang/NullPointerException;)"],"actions":["removeInnerFrames(1)"]}
    5:5:void pay():0:0 -> a
      # {"id":"com.android.tools.r8.outlineCallsite","positions":{"1":6}}
    6:6:void pay():30:30 -> a
com.shop.Cart$$Outline0 -> b:
    1:1:void m():0:0 -> a
      # {"id":"com.android.tools.r8.outline"}
com.shop.Main$$Lambda0 -> c:
    1:1:void com.shop.Main.lambda$show$0():51:51 -> run
    1:1:void run():0 -> run
      # {"id":"com.android.tools.r8.synthesized"}
