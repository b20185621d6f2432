.shade { fill: #2a1c08; }
.gash { stroke: var(--mat); stroke-width: 5; stroke-linecap: butt; }

.blade { fill: #e3e8ec; stroke: #55616b; stroke-width: 1; }
.handle { fill: none; stroke: #f4712b; stroke-width: 3.2; }
.screw { fill: #55616b; }
