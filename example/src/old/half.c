// No job loads this file.
int half(int n) {
  return n / 2;
}
