model Drive {
  unknown x, v, F;
  path: x = sin(time);
  speed: der(x) = v;
  force: 2 * der(v) = F;
}
