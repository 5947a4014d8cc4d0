// What the panel beside the map says about fitting every claim on one map.
part of claims_view

fn show_conflict(survey: Survey, conflict: Conflict) {
  heading("No map can fit.", :red)
  if conflict.locked.is_empty() {
    ui.text("Wherever the places and roads go, these can't all be true:")
  } else {
    ui.text(
      "It can't be done unless you unlock {names(survey.county, conflict.locked, " or ")}, or change one of these:"
    )
  }

  findings = survey.findings.filter(finding => conflict.claims.has(finding.index))
  ui.scroll_list("conflict", findings.size, takes_focus: false, at => {
    entry(survey, findings[at], is_detailed: false)
  })
}

// `survey` is of the proposed map.
fn show_proposal(survey: Survey, before: County) {
  broken_count = survey.broken_count()
  changes = describe_changes(before, survey.county)
  if broken_count == 0 {
    heading("This map fits every claim.", :green)
  } else {
    heading("No fit was found.", :yellow)
    ui.text(
      if changes.is_empty() { "Nothing did better than your map." } else { "This is the closest." }
    )
    short_count = survey.findings.count(finding => finding.is_too_short)
    ui.text(
      if short_count == 0 {
        "There may still be one, with other roads or bridges."
      } else {
        "{short_count.with_noun("claim is", "claims are")} {too_short}"
      }
    )
  }

  ui.scroll_list("proposal", changes.size + broken_count, takes_focus: false, at => {
    match changes.get(at) {
      some(change) => ui.text("• {change}")
      none => entry(survey, survey.findings[at - changes.size], is_detailed: true)
    }
  })
}

fn heading(text: Str, color: tui.Color) { ui.text(text, style: Style { color, bold: true }) }

// A search adds its roads at the end of the list.
fn describe_changes(before: County, after: County) -> List<Text> {
  moves = before.places.filter_map((id, place) => {
    to = after.place(id).at
    if to == place.at { none } else { "Move {place.name()} {describe_move(place.at, to)}" }
  })

  roads = after.roads[before.roads.size..]
  moves + roads.map(road => "Add a road between {names(after, [road.from, road.to], " and ")}")
}
