# Each arrow shows where that panel's own top edge points. A is the anchor.
row A^ B> Cv
row D< Ev F>
