java.lang.NullPointerException
    at a.a(SourceFile:4)
    at c.run(SourceFile:1)
Caused by: java.lang.Error
    at b.a(SourceFile:1)
    at a.a(SourceFile:5)
