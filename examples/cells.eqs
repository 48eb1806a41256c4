model Cell {
  unknown soc, v;
  voltage: v = 3 + soc;
  charge: der(soc) = -v / 100;
}
model Shelf { Cell cell[12]; }
