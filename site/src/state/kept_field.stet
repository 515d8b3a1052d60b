// The finished trails, which the browser keeps and its tabs share, and the steps of Undo.
import storage
import extra/undo { History }
import ../rules/camera { Area }
import ../rules/field { Field }
import ../rules/route { Route, Strides }
import ../rules/sight { areas_of }
import ../rules/trail { Trail, shortened }
import ./damage { report_damage }
import ./notices

// `on.outside_change` runs when another tab has changed the field, or it's found to be damaged.
pub helper kept_field(on.outside_change) {
  // The areas of the trails that a full field has dropped since the window last changed.
  pub var dropped = List<List<Area>>()

  var history = History<Field>.new(max_steps: 100)

  live stored =
    storage.slot("field", Field {}, from_text: Field.read, on.outside_change: follow_other_tab())

  pub live trails = @stored.value.routes.map(route => Frozen.of(Trail.along(route.value)))
  pub live is_empty = @stored.value.routes.is_empty()
  pub live can_undo = @history.can_undo()
  pub live can_redo = @history.can_redo()

  // What has to stay in sight of each trail. It doesn't depend on the playhead, so a replay holds
  // still.
  pub live areas = List.filled_by(@trails.size, i => areas_of(@stored.value.routes[i], @trails[i]))

  pub fn add(route: Frozen<Route>) {
    @history.record(@stored.value)
    before = @areas
    lost = @stored.change(it => it.add(route))
    if lost > 0 {
      @dropped.extend(before[..lost])
      notices.say_field_is_full()
    }
  }

  pub fn shorten(index: Size, strides: Strides) {
    route = @stored.value.routes[index]
    shorter = Frozen.of(shortened(route, strides))
    @history.record(@stored.value)
    @stored.change(it => it.replace(index, route, shorter))
  }

  pub fn clear() {
    @history.record(@stored.value)
    @stored.set(Field {})
  }

  pub fn undo() {
    var earlier = copy @stored.value
    if @history.undo(edit earlier) { @stored.set(earlier) }
  }

  pub fn redo() {
    var later = copy @stored.value
    if @history.redo(edit later) { @stored.set(later) }
  }

  pub fn forget_dropped() { @dropped = [] }

  // Undo or Redo would now wipe out the other tab's trails, so they start over.
  fn follow_other_tab() {
    @history.clear()
    forget_dropped()
    on.outside_change()
    _ = report_damage()
  }

  task check_for_damage {
    if report_damage() { on.outside_change() }
  }
}
