model Circuit {
  unknown soc, i, v;
  cell: v = 3 + soc - 0.002 * i;
  load: v = 2 * i;
  charge: 3600 * der(soc) = -i;
}
