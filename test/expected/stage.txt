Settled by tick 10, with 0 of 50 messages lost.
Survey 1 from anchor A found 6 panels, 3 wide and 2 high.

   0   1   2
0  A^  B>  Cv
1  D<  Ev  F>

+----------+----------+----------+
|a b c d e |f g h i j |k l m n o |
|01. . //. |. //. \\. |. \\. . 01|
|02. //. . |//. . . \\|. . \\. 02|
|03//. . //|. . /\. . |\\. . \\03|
|04. . //. |. //. \\. |. \\. . 04|
+----------+----------+----------+
|05. . \\. |. \\. //. |. //. . 05|
|06\\. . \\|. . \/. . |//. . //06|
|07. \\. . |\\. . . //|. . //. 07|
|08. . \\. |. \\. //. |. //. . 08|
|a b c d e |f g h i j |k l m n o |
+----------+----------+----------+

No contradictions or overlaps.
