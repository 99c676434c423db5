// Each item needs a unit, and may have a tolerance.
6 mm plate: 6 ±0.2 mm
6.35 mm ground plate: 6.35 ±0.05 mm
9.6 mm end mill: 9.6 mm
1/2 drill rod: .5000 ±.0005 in
undersize dowel: .4990 ±.0002 in
