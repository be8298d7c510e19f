# tetrahedra
A Stet package that connects points in space into a Delaunay tetrahedralization. SPEC.md describes
it, and NOTES.md has its rules.
