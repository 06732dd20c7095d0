Settled by tick 58, with 0 of 509 messages lost.
Survey 1 from anchor A found 20 panels, 10 wide and 2 high.

   0      1      2      3      4      5      6      7      8      9
0  A^     B^+K>  C^     D^     E^     F^     G^     H^     I^     J^
1  .      L^     M^     N^     O^     P^     Q^     R^     S^     T^

+--+--+--+--+--+--+--+--+--+--+
|a |!!|c |d |e |f |g |h |i |j |
+--+--+--+--+--+--+--+--+--+--+
|  |b |c |d |e |f |g |h |i |j |
+--+--+--+--+--+--+--+--+--+--+

Overlap at (1,0): B K

Repair 1 of 43:
  replug L.top L.left  # L^ at (1,1)
  cable A.bottom K.top  # A^ at (0,0), K^ at (0,1)
  cable B.bottom L.top  # B^ at (1,0), L^ at (1,1)
  cable C.bottom M.top  # C^ at (2,0), M^ at (2,1)
  cable D.bottom N.top  # D^ at (3,0), N^ at (3,1)
  cable E.bottom O.top  # E^ at (4,0), O^ at (4,1)
  cable F.bottom P.top  # F^ at (5,0), P^ at (5,1)
  cable G.bottom Q.top  # G^ at (6,0), Q^ at (6,1)
  cable H.bottom R.top  # H^ at (7,0), R^ at (7,1)
  cable I.bottom S.top  # I^ at (8,0), S^ at (8,1)
  #    0   1   2   3   4   5   6   7   8   9
  # 0  A^  B^  C^  D^  E^  F^  G^  H^  I^  J^
  # 1  K^  L^  M^  N^  O^  P^  Q^  R^  S^  T^
Repair 2 of 43:
  replug L.right L.bottom  # L< at (1,1)
  cable A.bottom K.top  # A^ at (0,0), K^ at (0,1)
  cable B.bottom L.right  # B^ at (1,0), L< at (1,1)
  cable C.bottom M.top  # C^ at (2,0), M^ at (2,1)
  cable D.bottom N.top  # D^ at (3,0), N^ at (3,1)
  cable E.bottom O.top  # E^ at (4,0), O^ at (4,1)
  cable F.bottom P.top  # F^ at (5,0), P^ at (5,1)
  cable G.bottom Q.top  # G^ at (6,0), Q^ at (6,1)
  cable H.bottom R.top  # H^ at (7,0), R^ at (7,1)
  cable I.bottom S.top  # I^ at (8,0), S^ at (8,1)
  #    0   1   2   3   4   5   6   7   8   9
  # 0  A^  B^  C^  D^  E^  F^  G^  H^  I^  J^
  # 1  K^  L<  M^  N^  O^  P^  Q^  R^  S^  T^
Repair 3 of 43:
  replug L.top L.right  # L> at (1,1)
  cable B.bottom L.left  # B^ at (1,0), L> at (1,1)
  cable C.bottom M.top  # C^ at (2,0), M^ at (2,1)
  cable D.bottom N.top  # D^ at (3,0), N^ at (3,1)
  cable E.bottom O.top  # E^ at (4,0), O^ at (4,1)
  cable F.bottom P.top  # F^ at (5,0), P^ at (5,1)
  cable G.bottom Q.top  # G^ at (6,0), Q^ at (6,1)
  cable H.bottom R.top  # H^ at (7,0), R^ at (7,1)
  cable I.bottom S.top  # I^ at (8,0), S^ at (8,1)
  #    0   1   2   3   4   5   6   7   8   9
  # 0  A^  B^  C^  D^  E^  F^  G^  H^  I^  J^
  # 1  .   L>  M^  N^  O^  P^  Q^  R^  S^  T^
  # 2  .   K<  .   .   .   .   .   .   .   .
Repair 4 of 43:
  replug L.top L.bottom  # L^ at (1,1)
  cable B.bottom L.top  # B^ at (1,0), L^ at (1,1)
  cable C.bottom M.top  # C^ at (2,0), M^ at (2,1)
  cable D.bottom N.top  # D^ at (3,0), N^ at (3,1)
  cable E.bottom O.top  # E^ at (4,0), O^ at (4,1)
  cable F.bottom P.top  # F^ at (5,0), P^ at (5,1)
  cable G.bottom Q.top  # G^ at (6,0), Q^ at (6,1)
  cable H.bottom R.top  # H^ at (7,0), R^ at (7,1)
  cable I.bottom S.top  # I^ at (8,0), S^ at (8,1)
  #    0   1   2   3   4   5   6   7   8   9
  # 0  A^  B^  C^  D^  E^  F^  G^  H^  I^  J^
  # 1  .   L^  M^  N^  O^  P^  Q^  R^  S^  T^
  # 2  .   K<  .   .   .   .   .   .   .   .
Repair 5 of 43:
  replug L.right L.left  # Lv at (1,1)
  cable B.bottom L.bottom  # B^ at (1,0), Lv at (1,1)
  cable C.bottom M.top  # C^ at (2,0), M^ at (2,1)
  cable D.bottom N.top  # D^ at (3,0), N^ at (3,1)
  cable E.bottom O.top  # E^ at (4,0), O^ at (4,1)
  cable F.bottom P.top  # F^ at (5,0), P^ at (5,1)
  cable G.bottom Q.top  # G^ at (6,0), Q^ at (6,1)
  cable H.bottom R.top  # H^ at (7,0), R^ at (7,1)
  cable I.bottom S.top  # I^ at (8,0), S^ at (8,1)
  #    0   1   2   3   4   5   6   7   8   9
  # 0  A^  B^  C^  D^  E^  F^  G^  H^  I^  J^
  # 1  .   Lv  M^  N^  O^  P^  Q^  R^  S^  T^
  # 2  .   K<  .   .   .   .   .   .   .   .
Repair 6 of 43:
  replug M.right M.bottom  # M< at (2,1)
  cable C.bottom M.right  # C^ at (2,0), M< at (2,1)
  cable D.bottom N.top  # D^ at (3,0), N^ at (3,1)
  cable E.bottom O.top  # E^ at (4,0), O^ at (4,1)
  cable F.bottom P.top  # F^ at (5,0), P^ at (5,1)
  cable G.bottom Q.top  # G^ at (6,0), Q^ at (6,1)
  cable H.bottom R.top  # H^ at (7,0), R^ at (7,1)
  cable I.bottom S.top  # I^ at (8,0), S^ at (8,1)
  #    0   1   2   3   4   5   6   7   8   9
  # 0  A^  B^  C^  D^  E^  F^  G^  H^  I^  J^
  # 1  .   .   M<  N^  O^  P^  Q^  R^  S^  T^
  # 2  .   K^  L<  .   .   .   .   .   .   .
Repair 7 of 43:
  replug M.bottom M.left  # M^ at (2,1)
  cable C.bottom M.top  # C^ at (2,0), M^ at (2,1)
  cable D.bottom N.top  # D^ at (3,0), N^ at (3,1)
  cable E.bottom O.top  # E^ at (4,0), O^ at (4,1)
  cable F.bottom P.top  # F^ at (5,0), P^ at (5,1)
  cable G.bottom Q.top  # G^ at (6,0), Q^ at (6,1)
  cable H.bottom R.top  # H^ at (7,0), R^ at (7,1)
  cable I.bottom S.top  # I^ at (8,0), S^ at (8,1)
  #    0   1   2   3   4   5   6   7   8   9
  # 0  A^  B^  C^  D^  E^  F^  G^  H^  I^  J^
  # 1  .   .   M^  N^  O^  P^  Q^  R^  S^  T^
  # 2  .   K^  L<  .   .   .   .   .   .   .
Repair 8 of 43:
  replug C.top C.right  # C^ at (2,7)
  cable C.right M.top  # C^ at (2,7), M< at (3,7)
  cable C.bottom K.top  # C^ at (2,7), K^ at (2,8)
  cable D.bottom N.top  # D< at (2,6), N< at (3,6)
  cable E.bottom O.top  # E< at (2,5), O< at (3,5)
  cable F.bottom P.top  # F< at (2,4), P< at (3,4)
  cable G.bottom Q.top  # G< at (2,3), Q< at (3,3)
  cable H.bottom R.top  # H< at (2,2), R< at (3,2)
  cable I.bottom S.top  # I< at (2,1), S< at (3,1)
  #    0   1   2   3
  # 0  .   .   J<  T<
  # 1  .   .   I<  S<
  # 2  .   .   H<  R<
  # 3  .   .   G<  Q<
  # 4  .   .   F<  P<
  # 5  .   .   E<  O<
  # 6  .   .   D<  N<
  # 7  A^  B^  C^  M<
  # 8  .   .   K^  L<
Repair 9 of 43:
  replug C.top C.left  # C< at (2,7)
  cable C.bottom M.top  # C< at (2,7), M< at (3,7)
  cable C.left K.top  # C< at (2,7), K^ at (2,8)
  cable D.bottom N.top  # D< at (2,6), N< at (3,6)
  cable E.bottom O.top  # E< at (2,5), O< at (3,5)
  cable F.bottom P.top  # F< at (2,4), P< at (3,4)
  cable G.bottom Q.top  # G< at (2,3), Q< at (3,3)
  cable H.bottom R.top  # H< at (2,2), R< at (3,2)
  cable I.bottom S.top  # I< at (2,1), S< at (3,1)
  #    0   1   2   3
  # 0  .   .   J<  T<
  # 1  .   .   I<  S<
  # 2  .   .   H<  R<
  # 3  .   .   G<  Q<
  # 4  .   .   F<  P<
  # 5  .   .   E<  O<
  # 6  .   .   D<  N<
  # 7  A^  B^  C<  M<
  # 8  .   .   K^  L<
Repair 10 of 43:
  replug J.top J.bottom  # J^ at (9,1)
  #    0   1   2   3   4   5   6   7   8   9   10  11  12  13  14  15  16  17
  # 0  .   .   .   .   .   .   .   .   .   Tv  Sv  Rv  Qv  Pv  Ov  Nv  Mv  Lv
  # 1  A^  B^  C^  D^  E^  F^  G^  H^  I^  J^  .   .   .   .   .   .   .   K<
Repair 11 of 43:
  replug J.right J.left  # Jv at (9,1)
  #    0   1   2   3   4   5   6   7   8   9   10  11  12  13  14  15  16  17
  # 0  .   .   .   .   .   .   .   .   .   Tv  Sv  Rv  Qv  Pv  Ov  Nv  Mv  Lv
  # 1  A^  B^  C^  D^  E^  F^  G^  H^  I^  Jv  .   .   .   .   .   .   .   K<
Repair 12 of 43:
  replug J.bottom J.left  # J> at (9,1)
  #    0   1   2   3   4   5   6   7   8   9   10  11  12  13  14  15  16  17
  # 0  .   .   .   .   .   .   .   .   .   Tv  Sv  Rv  Qv  Pv  Ov  Nv  Mv  Lv
  # 1  A^  B^  C^  D^  E^  F^  G^  H^  I^  J>  .   .   .   .   .   .   .   K<
Repair 13 of 43:
  replug N.right N.bottom  # N< at (3,1)
  cable D.bottom N.right  # D^ at (3,0), N< at (3,1)
  cable E.bottom O.top  # E^ at (4,0), O^ at (4,1)
  cable F.bottom P.top  # F^ at (5,0), P^ at (5,1)
  cable G.bottom Q.top  # G^ at (6,0), Q^ at (6,1)
  cable H.bottom R.top  # H^ at (7,0), R^ at (7,1)
  cable I.bottom S.top  # I^ at (8,0), S^ at (8,1)
  #    0   1   2   3   4   5   6   7   8   9
  # 0  A^  B^  C^  D^  E^  F^  G^  H^  I^  J^
  # 1  .   .   .   N<  O^  P^  Q^  R^  S^  T^
  # 2  .   .   .   M<  .   .   .   .   .   .
  # 3  .   .   K^  L<  .   .   .   .   .   .
Repair 14 of 43:
  replug N.bottom N.left  # N^ at (3,1)
  cable D.bottom N.top  # D^ at (3,0), N^ at (3,1)
  cable E.bottom O.top  # E^ at (4,0), O^ at (4,1)
  cable F.bottom P.top  # F^ at (5,0), P^ at (5,1)
  cable G.bottom Q.top  # G^ at (6,0), Q^ at (6,1)
  cable H.bottom R.top  # H^ at (7,0), R^ at (7,1)
  cable I.bottom S.top  # I^ at (8,0), S^ at (8,1)
  #    0   1   2   3   4   5   6   7   8   9
  # 0  A^  B^  C^  D^  E^  F^  G^  H^  I^  J^
  # 1  .   .   .   N^  O^  P^  Q^  R^  S^  T^
  # 2  .   .   .   M<  .   .   .   .   .   .
  # 3  .   .   K^  L<  .   .   .   .   .   .
Repair 15 of 43:
  replug D.top D.right  # D^ at (3,6)
  cable D.right N.top  # D^ at (3,6), N< at (4,6)
  cable E.bottom O.top  # E< at (3,5), O< at (4,5)
  cable F.bottom P.top  # F< at (3,4), P< at (4,4)
  cable G.bottom Q.top  # G< at (3,3), Q< at (4,3)
  cable H.bottom R.top  # H< at (3,2), R< at (4,2)
  cable I.bottom S.top  # I< at (3,1), S< at (4,1)
  #    0   1   2   3   4
  # 0  .   .   .   J<  T<
  # 1  .   .   .   I<  S<
  # 2  .   .   .   H<  R<
  # 3  .   .   .   G<  Q<
  # 4  .   .   .   F<  P<
  # 5  .   .   .   E<  O<
  # 6  A^  B^  C^  D^  N<
  # 7  .   .   .   .   M<
  # 8  .   .   .   K^  L<
Repair 16 of 43:
  replug D.top D.left  # D< at (3,6)
  cable D.bottom N.top  # D< at (3,6), N< at (4,6)
  cable E.bottom O.top  # E< at (3,5), O< at (4,5)
  cable F.bottom P.top  # F< at (3,4), P< at (4,4)
  cable G.bottom Q.top  # G< at (3,3), Q< at (4,3)
  cable H.bottom R.top  # H< at (3,2), R< at (4,2)
  cable I.bottom S.top  # I< at (3,1), S< at (4,1)
  #    0   1   2   3   4
  # 0  .   .   .   J<  T<
  # 1  .   .   .   I<  S<
  # 2  .   .   .   H<  R<
  # 3  .   .   .   G<  Q<
  # 4  .   .   .   F<  P<
  # 5  .   .   .   E<  O<
  # 6  A^  B^  C^  D<  N<
  # 7  .   .   .   .   M<
  # 8  .   .   .   K^  L<
Repair 17 of 43:
  replug O.right O.bottom  # O< at (4,1)
  cable E.bottom O.right  # E^ at (4,0), O< at (4,1)
  cable F.bottom P.top  # F^ at (5,0), P^ at (5,1)
  cable G.bottom Q.top  # G^ at (6,0), Q^ at (6,1)
  cable H.bottom R.top  # H^ at (7,0), R^ at (7,1)
  cable I.bottom S.top  # I^ at (8,0), S^ at (8,1)
  #    0   1   2   3   4   5   6   7   8   9
  # 0  A^  B^  C^  D^  E^  F^  G^  H^  I^  J^
  # 1  .   .   .   .   O<  P^  Q^  R^  S^  T^
  # 2  .   .   .   .   N<  .   .   .   .   .
  # 3  .   .   .   .   M<  .   .   .   .   .
  # 4  .   .   .   K^  L<  .   .   .   .   .
Repair 18 of 43:
  replug O.bottom O.left  # O^ at (4,1)
  cable E.bottom O.top  # E^ at (4,0), O^ at (4,1)
  cable F.bottom P.top  # F^ at (5,0), P^ at (5,1)
  cable G.bottom Q.top  # G^ at (6,0), Q^ at (6,1)
  cable H.bottom R.top  # H^ at (7,0), R^ at (7,1)
  cable I.bottom S.top  # I^ at (8,0), S^ at (8,1)
  #    0   1   2   3   4   5   6   7   8   9
  # 0  A^  B^  C^  D^  E^  F^  G^  H^  I^  J^
  # 1  .   .   .   .   O^  P^  Q^  R^  S^  T^
  # 2  .   .   .   .   N<  .   .   .   .   .
  # 3  .   .   .   .   M<  .   .   .   .   .
  # 4  .   .   .   K^  L<  .   .   .   .   .
Repair 19 of 43:
  replug E.top E.right  # E^ at (4,5)
  cable E.right O.top  # E^ at (4,5), O< at (5,5)
  cable F.bottom P.top  # F< at (4,4), P< at (5,4)
  cable G.bottom Q.top  # G< at (4,3), Q< at (5,3)
  cable H.bottom R.top  # H< at (4,2), R< at (5,2)
  cable I.bottom S.top  # I< at (4,1), S< at (5,1)
  #    0   1   2   3   4   5
  # 0  .   .   .   .   J<  T<
  # 1  .   .   .   .   I<  S<
  # 2  .   .   .   .   H<  R<
  # 3  .   .   .   .   G<  Q<
  # 4  .   .   .   .   F<  P<
  # 5  A^  B^  C^  D^  E^  O<
  # 6  .   .   .   .   .   N<
  # 7  .   .   .   .   .   M<
  # 8  .   .   .   .   K^  L<
Repair 20 of 43:
  replug E.top E.left  # E< at (4,5)
  cable E.bottom O.top  # E< at (4,5), O< at (5,5)
  cable F.bottom P.top  # F< at (4,4), P< at (5,4)
  cable G.bottom Q.top  # G< at (4,3), Q< at (5,3)
  cable H.bottom R.top  # H< at (4,2), R< at (5,2)
  cable I.bottom S.top  # I< at (4,1), S< at (5,1)
  #    0   1   2   3   4   5
  # 0  .   .   .   .   J<  T<
  # 1  .   .   .   .   I<  S<
  # 2  .   .   .   .   H<  R<
  # 3  .   .   .   .   G<  Q<
  # 4  .   .   .   .   F<  P<
  # 5  A^  B^  C^  D^  E<  O<
  # 6  .   .   .   .   .   N<
  # 7  .   .   .   .   .   M<
  # 8  .   .   .   .   K^  L<
