// The styles of carton that the key knows, in the order of their plates.

pub table Style | title: Str {
  reverse_tuck  | "Reverse tuck end"
  straight_tuck | "Straight tuck end"
  hang_tab      | "Hang-tab tuck end"
  snap_lock     | "Snap-lock bottom"
  crash_lock    | "Crash-lock bottom"
  tuck_and_seal | "Tuck and seal"
  full_seal     | "Full-overlap seal end"
  economy_seal  | "Economy seal end"
  gable         | "Gable carrier"
  sleeve        | "Open sleeve"
  four_corner   | "Four-corner tray"
  six_corner    | "Six-corner box"
  roll_end_tray | "Roll-end tray"
  mailer        | "Roll-end tuck top"
}
