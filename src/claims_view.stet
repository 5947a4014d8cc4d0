// The list of claims beside the map.
part fitting_view

import extra/term_ui as ui
import extra/tui { Style }
import ./app { App }
import ./checks { Finding, Survey }
import ./conflicts { Conflict }
import ./county { County }
import ./sentences { claim_text, describe_move, names, on_the_map, timetable_lines, too_short }

pub fn show(edit app: App) {
  ui.panel(title(app.survey), width: :percent(38), height: :fill, () => match app.mode {
    :reviewing => whole_list(edit app)
    :carrying(id) =>
      side_list(app.survey, app.survey.findings.filter(finding => finding.said.names(id)))
    :conflict(conflict) => show_conflict(app.survey, conflict)
    :proposing(_) => show_proposal(app.survey, app.county)
    else => side_list(app.survey, app.survey.findings)
  })
}

fn title(survey: Survey) -> Text {
  broken = survey.broken_count()
  claims = survey.findings.size.with_noun("claim", "claims")
  if broken > 0 { "{broken} of {claims} broken" } else { "{claims}, none broken" }
}

fn whole_list(edit app: App) {
  survey = copy app.survey
  ui.with_size((_, rows) => {
    // A journey can be taller than the panel, so these keys scroll it in place of the list.
    if app.is_reviewing_journey() {
      if ui.is_pressed(:page_down) { ui.scroll_by("timetable", max(rows - 1, 1)) }
      if ui.is_pressed(:page_up) { ui.scroll_by("timetable", -max(rows - 1, 1)) }
    }

    selected = ui.list("claims", survey.findings.size, app.selected, takes_focus: false, at => {
      finding = survey.findings[at]
      if at == app.selected and finding.evidence is :timed(timetable) {
        ui.scroll("timetable", takes_focus: false, height: :at_most(rows), () => {
          entry(survey, finding, is_detailed: true)
          for line in timetable_lines(survey.county, timetable) { ui.text("• {line}") }
        })
      } else {
        entry(survey, finding, is_detailed: true)
      }
    })

    if selected != app.selected { app.select(selected) }
  })
}

// The arrows are busy on the map, so only Page Up and Page Down scroll this.
fn side_list(survey: Survey, findings: [Finding]) {
  if survey.findings.is_empty() {
    return ui.text(
      "Press p to add a place, r to draw a road, w for a river and b for a bridge. Then c enters a claim."
    )
  }

  // The list is named for its title, so that it goes back to the top when a claim breaks.
  ui.scroll_list("{title(survey)}, {findings.size}", findings.size, takes_focus: false, at => {
    entry(survey, findings[at], is_detailed: not findings[at].holds)
  })
}

fn entry(survey: Survey, finding: Finding, is_detailed: Bool) {
  (mark, color): (Str, tui.Color) = if finding.holds { ("✓", :green) } else { ("✗", :red) }
  ui.label("{mark} {finding.said.source()}", style: Style { color, bold: true })
  ui.text(claim_text(survey.county, finding.said.says))
  if finding.is_too_short { ui.text("That's {too_short}", style: Style { color }) }
  if is_detailed and not finding.said.note.is_blank() {
    ui.text(finding.said.note, style: Style { italic: true })
  }

  // A journey always gives its time to spare, so that she can watch it as she carries a place.
  if is_detailed or finding.evidence is :timed(_) {
    ui.text(on_the_map(survey.county, finding), style: Style { color })
  }
}
