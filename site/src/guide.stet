// What the field guide says about each style.
import ./rules/styles { Style }

pub data Entry {
  numeral: Text,
  // These are made up, in the manner of an old field guide.
  latin: Text,
  also_called: Text,
  description: Text,
  habitat: Text,
  advice: Text,
}

pub table entry_for(style: Style) -> Entry {
  :reverse_tuck  => Entry {
    numeral: "I",
    latin: "Plica inversa",
    also_called: "RTE, or French reverse tuck when the top hinges on the front",
    description: "A four-walled tube with a tuck at each end, hinged on opposite faces. Its blanks nest closely on the sheet, which makes it about the cheapest carton that can be closed again.",
    habitat: "Abundant everywhere. Medicines, light bulbs and small hardware.",
    advice: "Note which face carries the top lid before you place any artwork, and copy the little slits that lock each tuck under its dust flaps.",
  }
  :straight_tuck => Entry {
    numeral: "II",
    latin: "Plica recta",
    also_called: "STE, or airplane tuck when the lids hinge on the back",
    description: "A four-walled tube with a tuck at each end, both hinged on one face. That face has a clean fold at top and bottom, and can carry a large window with no tuck behind it.",
    habitat: "Cosmetics counters, and wherever looks are worth a little wasted board.",
    advice: "Keep the glued seam at a back corner. These blanks nest poorly, so allow more board than for a reverse tuck.",
  }
  :hang_tab      => Entry {
    numeral: "III",
    latin: "Plica pendula",
    also_called: "header carton, or Euro-slot box",
    description: "A tuck-end carton whose back wall rises into a header, folded double and pierced for a peg. The header takes the back edge, so the top lid has to hinge on the front.",
    habitat: "Hangs in colonies near the checkout. Cables, batteries and razor blades.",
    advice: "Mirror the two peg holes about the header's fold, and make the inner one slightly larger, so that they still agree if the fold drifts.",
  }
  :snap_lock     => Entry {
    numeral: "IV",
    latin: "Fundus triplex",
    also_called: "1-2-3 bottom, Houghland bottom, or envelope base",
    description: "A tuck top over four bottom flaps that lock by hand: first the notched flap, then the two sides, and last the tongue. The only glue is in the side seam.",
    habitat: "Short runs of heavier goods, such as candles, jars and mugs.",
    advice: "The notch and the root of the tongue both lie at half the carton's depth. If either is off, the floor will gape or buckle.",
  }
  :crash_lock    => Entry {
    numeral: "V",
    latin: "Fundus subitus",
    also_called: "auto-lock bottom, or tuck top auto bottom",
    description: "A tuck top over four bottom flaps, glued in two pairs at the factory. It travels flat, and when it's squeezed open the floor drops and locks by itself.",
    habitat: "Busy hand-packing benches. Bottles, jars and take-away food.",
    advice: "Each slanting crease leaves its corner at 45°. Glue goes only on the small tab beyond it, or the carton won't fold flat.",
  }
  :tuck_and_seal => Entry {
    numeral: "VI",
    latin: "Plica semiclausa",
    also_called: "tuck top with a sealed bottom",
    description: "A tuck at the top, and two long flaps glued one over the other at the bottom. It opens and closes like a tuck end, but nothing can drop through.",
    habitat: "Machine-packed goods that are used a little at a time, such as tea bags.",
    advice: "The small flaps differ: shouldered at the top to catch the tuck, and plain at the bottom. Keep ink and varnish off the glue area.",
  }
  :full_seal     => Entry {
    numeral: "VII",
    latin: "Sigillum plenum",
    also_called: "FOSE, or skillet",
    description: "Both ends are glued shut, and at each end both long flaps reach right across. The double layer makes a stiff end that can't be opened without showing it.",
    habitat: "Large flocks on supermarket shelves. Cake mix, rice and washing powder.",
    advice: "Cut the inner flap just short of the full depth, so that it clears the outer flap's fold. Ask the packer where the glue has to go.",
  }
  :economy_seal  => Entry {
    numeral: "VIII",
    latin: "Sigillum parcum",
    also_called: "economy overlap seal end",
    description: "Both ends are glued shut, but under each full outer flap the inner one is cut short. The blanks lie closer on the sheet, which adds up over a long run.",
    habitat: "Light, bagged goods made by the million, such as crackers and frozen food.",
    advice: "Measure the short flap and don't guess at it, since the whole line of glue has to land there.",
  }
  :gable         => Entry {
    numeral: "IX",
    latin: "Tectum ansatum",
    also_called: "gable box, or barn box",
    description: "The two faces lean together as a roof, and rise into a double handle. A slotted ear at each end hooks over it. This one stands on a snap-lock bottom.",
    habitat: "Seen in motion, near bakeries, delicatessens and children's parties.",
    advice: "Each roof panel is longer than half the depth, since it slopes. Check the base too, for some carriers have a crash lock.",
  }
  :sleeve        => Entry {
    numeral: "X",
    latin: "Manica aperta",
    also_called: "band, wrap or O-card",
    description: "Four walls and one glued seam, with no ends at all. It's the simplest of the family, and relies on friction to stay on whatever it wraps.",
    habitat: "Never found alone. Clings to ready meals, soap and sliding trays.",
    advice: "Measure the thing inside as well as the sleeve. A millimeter too much and it falls off, and a millimeter too little and it won't go on.",
  }
  :four_corner   => Entry {
    numeral: "XI",
    latin: "Alveus plicatilis",
    also_called: "Beers tray, or four-point glued tray",
    description: "A base with four single walls, glued at the corners. Slanting creases let the walls lie down for shipping, and stand up again at a pull.",
    habitat: "Bakeries and clothes shops, often in pairs as a base and a lid.",
    advice: "Glue each tab only to the triangle above the slanting crease. If it crosses the crease, the tray can't collapse.",
  }
  :six_corner    => Entry {
    numeral: "XII",
    latin: "Alveus cucullatus",
    also_called: "six-point glued box, or Beers tray with a hinged lid",
    description: "A four-corner tray whose back wall carries a lid with three walls of its own. The lid's two glued corners make six, and the whole thing still folds flat.",
    habitat: "Wherever there are cakes, pastries or doughnuts.",
    advice: "The lid closes outside the tray, so make it wider by two thicknesses of board and a little more.",
  }
  :roll_end_tray => Entry {
    numeral: "XIII",
    latin: "Alveus volutus",
    also_called: "double-wall tray, or foot-lock tray",
    description: "A tray with no glue. Two walls roll over the loose corner tabs and lock their feet into slots in the base, which leaves a smooth, strong rim at each end.",
    habitat: "Gift sets, shelf displays and fruit stalls.",
    advice: "The rim is a double crease, wide enough for the tab that it traps. Make the inner wall shorter than the outer by a thickness of board.",
  }
  :mailer        => Entry {
    numeral: "XIV",
    latin: "Alveus migrans",
    also_called: "RETT, or mailer box",
    description: "A roll-end tray with a hinged lid, whose wings drop inside the ends while its tuck slides in behind the front. It needs no glue, and is hard to crush.",
    habitat: "Migratory. Travels long distances by post, and settles on doorsteps.",
    advice: "Set the lid's wings in far enough to clear the rolled walls, which are three boards thick.",
  }
}
