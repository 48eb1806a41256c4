// Cells in series on a cooling plate, which drive a load. It needs parts.eqs.
model Pack {
  parameter n = 3;
  Cell cell[n](capacity = 75 * 3600);
  CoolingPlate plate(n = n);
  Resistor load(R = 2);
  Ground ground;

  plate.inlet = 298;
  connect(cell[1].p, load.p);
  connect(cell[n].n, load.n, ground.p);
  for k in 1:n - 1 { connect(cell[k].n, cell[k + 1].p); }
  for k in 1:n { connect(cell[k].surface, plate.face[k]); }
}
