Repair 1 of 27:
  replug B.right B.bottom  # B^ at (2,1)
  cable A.top H.bottom  # A^ at (1,1), H^ at (1,0)
  cable A.bottom D.bottom  # A^ at (1,1), Dv at (1,2)
  cable A.left F.bottom  # A^ at (1,1), F< at (0,1)
  cable B.top I.bottom  # B^ at (2,1), I^ at (2,0)
  #    0   1   2
  # 0  G<  H^  I^
  # 1  F<  A^  B^
  # 2  Ev  Dv  C>
Repair 2 of 27:
  replug B.bottom B.left  # B> at (2,1)
  cable A.top H.bottom  # A^ at (1,1), H^ at (1,0)
  cable A.bottom D.bottom  # A^ at (1,1), Dv at (1,2)
  cable A.left F.bottom  # A^ at (1,1), F< at (0,1)
  cable B.left I.bottom  # B> at (2,1), I^ at (2,0)
  #    0   1   2
  # 0  G<  H^  I^
  # 1  F<  A^  B>
  # 2  Ev  Dv  C>
Repair 3 of 27:
  replug H.right H.bottom  # H< at (0,1)
  cable A.bottom H.right  # A^ at (0,0), H< at (0,1)
  cable B.bottom I.top  # B^ at (1,0), I^ at (1,1)
  cable D.bottom I.right  # D> at (2,1), I^ at (1,1)
  cable F.bottom I.bottom  # Fv at (1,2), I^ at (1,1)
  #    0   1   2
  # 0  A^  B^  C^
  # 1  H<  I^  D>
  # 2  Gv  Fv  E>
Repair 4 of 27:
  replug H.bottom H.left  # H^ at (0,1)
  cable A.bottom H.top  # A^ at (0,0), H^ at (0,1)
  cable B.bottom I.top  # B^ at (1,0), I^ at (1,1)
  cable D.bottom I.right  # D> at (2,1), I^ at (1,1)
  cable F.bottom I.bottom  # Fv at (1,2), I^ at (1,1)
  #    0   1   2
  # 0  A^  B^  C^
  # 1  H^  I^  D>
  # 2  Gv  Fv  E>
Repair 5 of 27:
  replug B.top B.right  # B^ at (1,1)
  cable B.bottom I.bottom  # B^ at (1,1), Iv at (1,2)
  #    0   1   2   3
  # 0  .   C<  D^  E^
  # 1  A^  B^  .   F>
  # 2  .   Iv  Hv  G>
Repair 6 of 27:
  replug B.top B.left  # B< at (1,1)
  cable B.left I.bottom  # B< at (1,1), Iv at (1,2)
  #    0   1   2   3
  # 0  .   C<  D^  E^
  # 1  A^  B<  .   F>
  # 2  .   Iv  Hv  G>
Repair 7 of 27:
  replug H.top H.right  # H< at (1,1)
  cable A.bottom H.right  # A^ at (1,0), H< at (1,1)
  #    0   1   2   3
  # 0  .   A^  B^  C^
  # 1  Iv  H<  .   D>
  # 2  .   Gv  Fv  E>
Repair 8 of 27:
  replug H.top H.left  # Hv at (1,1)
  cable A.bottom H.bottom  # A^ at (1,0), Hv at (1,1)
  #    0   1   2   3
  # 0  .   A^  B^  C^
  # 1  Iv  Hv  .   D>
  # 2  .   Gv  Fv  E>
Repair 9 of 27:
  replug C.top C.bottom  # C^ at (2,2)
  #    0   1   2   3   4
  # 0  .   .   E<  F^  G^
  # 1  .   .   D<  .   H>
  # 2  A^  B^  C^  .   I>
Repair 10 of 27:
  replug C.top C.left  # C< at (2,0)
  #    0   1   2   3   4
  # 0  A^  B^  C<  D^  E^
  # 1  .   .   .   .   F>
  # 2  .   .   Iv  Hv  G>
Repair 11 of 27:
  replug C.right C.bottom  # C^ at (2,0)
  #    0   1   2   3   4
  # 0  A^  B^  C^  D^  E^
  # 1  .   .   .   .   F>
  # 2  .   .   Iv  Hv  G>
Repair 12 of 27:
  replug C.right C.left  # Cv at (2,2)
  #    0   1   2   3   4
  # 0  .   .   E<  F^  G^
  # 1  .   .   D<  .   H>
  # 2  A^  B^  Cv  .   I>
Repair 13 of 27:
  replug C.bottom C.left  # C> at (2,2)
  #    0   1   2   3   4
  # 0  .   .   E<  F^  G^
  # 1  .   .   D<  .   H>
  # 2  A^  B^  C>  .   I>
Repair 14 of 27:
  replug E.top E.left  # E^ at (2,2)
  #    0   1   2
  # 0  A^  B^  C^
  # 1  .   .   D>
  # 2  .   .   E^
  # 3  .   .   F>
  # 4  Iv  Hv  G>
Repair 15 of 27:
  replug E.right E.bottom  # E> at (2,2)
  #    0   1   2
  # 0  A^  B^  C^
  # 1  .   .   D>
  # 2  .   .   E>
  # 3  .   .   F>
  # 4  Iv  Hv  G>
Repair 16 of 27:
  replug G.top G.bottom  # Gv at (0,2)
  #    0   1   2
  # 0  A^  B^  C^
  # 1  .   .   D>
  # 2  Gv  Fv  E>
  # 3  H>  .   .
  # 4  I>  .   .
Repair 17 of 27:
  replug G.top G.left  # G> at (2,2)
  #    0   1   2   3   4
  # 0  .   .   A^  B^  C^
  # 1  .   .   .   .   D>
  # 2  Iv  Hv  G>  Fv  E>
Repair 18 of 27:
  replug G.right G.bottom  # Gv at (2,2)
  #    0   1   2   3   4
  # 0  .   .   A^  B^  C^
  # 1  .   .   .   .   D>
  # 2  Iv  Hv  Gv  Fv  E>
Repair 19 of 27:
  replug G.right G.left  # G^ at (0,2)
  #    0   1   2
  # 0  A^  B^  C^
  # 1  .   .   D>
  # 2  G^  Fv  E>
  # 3  H>  .   .
  # 4  I>  .   .
Repair 20 of 27:
  replug G.bottom G.left  # G< at (0,2)
  #    0   1   2
  # 0  A^  B^  C^
  # 1  .   .   D>
  # 2  G<  Fv  E>
  # 3  H>  .   .
  # 4  I>  .   .
