// Which panels are certain, and which are still in doubt.
import ../rules/styles { Style }
import ./panels { Panel, panels_of }

pub data Sketch { inked: List<Panel>, penciled: List<Panel> }

fn has_panel(style: Style, panel: Panel) -> Bool {
  claim result == any cut in panels_of(style) { cut == panel }

  panels_of(style).has(panel)
}

// Each panel that any of the styles has, once.
fn all_panels(styles: [Style]) -> List<Panel> {
  claim every panel: Panel {
    result.has(panel) == any style in styles { has_panel(style, panel) }
  }

  Set.of(styles.flat_map(style => panels_of(style))).keys()
}

pub fn sketch_of(styles: [Style]) -> Sketch {
  // The panels that all the candidates share are inked, and no others are.
  claim every panel: Panel {
    result.inked.has(panel)
      == (styles.size > 0 and every style in styles { has_panel(style, panel) })
  }

  // A panel is in pencil if one candidate has it and another doesn't.
  claim every panel: Panel {
    result.penciled.has(panel)
      == ((any style in styles { has_panel(style, panel) })
        and any style in styles { not has_panel(style, panel) })
  }

  panels = all_panels(styles)
  Sketch {
    inked: panels.filter(panel => styles.all(style => has_panel(style, panel))),
    penciled: panels.filter(panel => styles.any(style => not has_panel(style, panel))),
  }
}
