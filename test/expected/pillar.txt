Settled by tick 52, with 0 of 5337 messages lost.
Survey 1 from anchor A0 found 112 panels, 28 wide and 4 high.

   0     1     2     3     4     5     6     7     8     9     10    11    12    13    14    15    16    17    18    19    20    21    22    23    24    25    26    27
0  A15^  A16^  A17^  A18^  A19^  A20^  A21^  A22^  A23^  A24^  A25^  A26^  A27^  A0^   A1^   A2^   A3^   A4^   A5^   A6^   A7^   A8^   A9^   A10^  A11^  A12^  A13^  A14^
1  B15^  B16^  B17^  B18^  B19^  B20^  B21^  B22^  B23^  B24^  B25^  B26^  B27^  B0^   B1^   B2^   B3^   B4^   B5^   B6^   B7^   B8^   B9^   B10^  B11^  B12^  B13^  B14^
2  C15^  C16^  C17^  C18^  C19^  C20^  C21^  C22^  C23^  C24^  C25^  C26^  C27^  C0^   C1^   C2^   C3^   C4^   C5^   C6^   C7^   C8^   C9^   C10^  C11^  C12^  C13^  C14^
3  D15^  D16^  D17^  D18^  D19^  D20^  D21^  D22^  D23^  D24^  D25^  D26^  D27^  D0^   D1^   D2^   D3^   D4^   D5^   D6^   D7^   D8^   D9^   D10^  D11^  D12^  D13^  D14^

+--+--+--+--+--+--+--+--+--+--+--+--+--+--+--+--+--+--+--+--+--+--+--+--+--+--+--+--+
|a |b |c |d |e |f |g |h |i |j |k |l |m |n |o |p |q |r |s |t |u |v |w |x |y |z |a |b |
+--+--+--+--+--+--+--+--+--+--+--+--+--+--+--+--+--+--+--+--+--+--+--+--+--+--+--+--+
|01|//|. |. |//|. |. |//|. |. |//|. |. |//|\\|. |. |\\|. |. |\\|. |. |\\|. |. |\\|01|
+--+--+--+--+--+--+--+--+--+--+--+--+--+--+--+--+--+--+--+--+--+--+--+--+--+--+--+--+
|02|\\|. |. |\\|. |. |\\|. |. |\\|. |. |\\|//|. |. |//|. |. |//|. |. |//|. |. |//|02|
+--+--+--+--+--+--+--+--+--+--+--+--+--+--+--+--+--+--+--+--+--+--+--+--+--+--+--+--+
|a |b |c |d |e |f |g |h |i |j |k |l |m |n |o |p |q |r |s |t |u |v |w |x |y |z |a |b |
+--+--+--+--+--+--+--+--+--+--+--+--+--+--+--+--+--+--+--+--+--+--+--+--+--+--+--+--+

Contradiction: A14.right-A15.left puts A15^ at (28,0), but the survey has A15^ at (0,0).
  Loop: A14 A15 A16 A17 A18 A19 A20 A21 A22 A23 A24 A25 A26 A27 A0 A1 A2 A3 A4 A5 A6 A7 A8 A9 A10 A11 A12 A13
Contradiction: B14.right-B15.left puts B15^ at (28,1), but the survey has B15^ at (0,1).
  Loop: B14 B15 A15 A16 A17 A18 A19 A20 A21 A22 A23 A24 A25 A26 A27 A0 A1 A2 A3 A4 A5 A6 A7 A8 A9 A10 A11 A12 A13 A14
Contradiction: C14.right-C15.left puts C15^ at (28,2), but the survey has C15^ at (0,2).
  Loop: C14 C15 B15 A15 A16 A17 A18 A19 A20 A21 A22 A23 A24 A25 A26 A27 A0 A1 A2 A3 A4 A5 A6 A7 A8 A9 A10 A11 A12 A13 A14 B14
Contradiction: D14.right-D15.left puts D15^ at (28,3), but the survey has D15^ at (0,3).
  Loop: D14 D15 C15 B15 A15 A16 A17 A18 A19 A20 A21 A22 A23 A24 A25 A26 A27 A0 A1 A2 A3 A4 A5 A6 A7 A8 A9 A10 A11 A12 A13 A14 B14 C14

Gave up looking for a repair.
