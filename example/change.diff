diff --git a/src/sign.c b/src/sign.c
--- a/src/sign.c
+++ b/src/sign.c
@@ -1,3 +1,10 @@
 int sign(int n) {
+  if (n < 0)
+    return -1;
   return 1;
 }
+
+int twice(int n) {
+  trace(n); // LCOV_EXCL_LINE
+  return 2 * n;
+}
