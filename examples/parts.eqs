// Reusable parts for battery models.

connector Pin { potential v; flow i; }
connector HeatPort { potential T; flow Q; }

// The open-circuit voltage, measured as a table.
function ocv(soc);

model Ground {
  Pin p;
  p.v = 0;
}

model Resistor {
  parameter R = 1;
  Pin p, n;
  ohm: p.v - n.v = R * p.i;
  current: p.i + n.i = 0;
}

model Cell {
  parameter capacity = 60 * 3600, R = 0.002, heat_capacity = 900;
  Pin p, n;
  HeatPort surface;
  unknown soc, T, v;

  terminals: v = p.v - n.v;
  current: p.i + n.i = 0;
  voltage: v = ocv(soc) + R * p.i;
  charge: capacity * der(soc) = p.i;
  warming: heat_capacity * der(T) = R * p.i^2 + surface.Q;
  contact: surface.T = T;
}

// Coolant runs past each of n cells in turn.
model CoolingPlate {
  parameter n = 1, conductance = 4, flow_capacity = 80;
  input inlet;
  HeatPort face[n];
  unknown coolant[n + 1];

  entry: coolant[1] = inlet;
  for k in 1:n {
    transfer: face[k].Q = conductance * (face[k].T - coolant[k]);
    pickup: flow_capacity * (coolant[k + 1] - coolant[k]) = face[k].Q;
  }
}
