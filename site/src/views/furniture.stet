// The parts of the billiard table that never move.
import ../rules/layout { pockets, table_length, table_width }

pub const rail = 42.0

pub view Furniture() {
  <defs>
    <radialGradient id="cloth" r="0.75">
      <stop offset="0" stop-color="#66396b"/>
      <stop offset="1" stop-color="#3b2046"/>
    </radialGradient>
    <linearGradient id="wood" x2="0" y2="1">
      <stop offset="0" stop-color="#8a552e"/>
      <stop offset="1" stop-color="#58321b"/>
    </linearGradient>
  </defs>
  <Slab margin={rail} rx="34" fill="url(#wood)"/>
  <Slab margin={rail - 5.0} rx="29" fill="none" stroke="#f6c95744"/>
  <Slab margin={13.0} rx="8" fill="#2c1636"/>
  <Slab margin={0.0} fill="url(#cloth)" stroke="#84548b"/>
  for i, x in [100.0, 200.0, 300.0, 500.0, 600.0, 700.0] key i {
    <Diamond x={x} y={-25.0}/>
    <Diamond x={x} y={table_width + 25.0}/>
  }
  for i, y in [100.0, 200.0, 300.0] key i {
    <Diamond x={-25.0} y={y}/>
    <Diamond x={table_length + 25.0} y={y}/>
  }
  for i, pocket in pockets key i {
    <circle cx={pocket.x} cy={pocket.y} r="28" fill="#0a0810" stroke="#b98f3e" stroke-width="3"/>
  }
}

// A rectangle that reaches this far beyond the cloth on every side.
view Slab(margin: F64, ...rect) {
  <rect
    x={-margin}
    y={-margin}
    width={table_length + 2.0 * margin}
    height={table_width + 2.0 * margin}
    ...
  />
}

view Diamond(x: F64, y: F64) {
  <path d="M{x} {y} m0 -4 l4 4 l-4 4 l-4 -4 z" fill="#f0dfb4"/>
}
