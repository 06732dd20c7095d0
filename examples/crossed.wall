# The plugs in F's right and bottom connectors have changed places.
row A^ B> Cv D^
row E< F^ G^ H>
row I^ J^ K< Lv
cable F.right J.top
cable F.bottom G.left
