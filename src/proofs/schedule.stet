// The lemmas behind the schedule's claims.
part of schedule

// It undoes `slot_of_member`.
spec fn member_in_slot(group: Span, slot: Int) -> Int {
  decreases group.length()
  claim if 0 <= slot < group.length() {
    group.start <= result < group.end and slot_of_member(group, result) == slot
  }

  if group.length() < 2 { return group.start }
  (near, far) = halves(group)
  if slot % 2 == 0 { member_in_slot(near, slot / 2) } else { member_in_slot(far, slot / 2) }
}

proof fn slot_leads_to_member(group: Span, node: Int) {
  require group.start <= node < group.end
  decreases group.length()
  claim member_in_slot(group, slot_of_member(group, node)) == node

  if group.length() >= 2 {
    (near, far) = halves(group)
    if node < near.end { slot_leads_to_member(near, node) } else { slot_leads_to_member(far, node) }
  }
}

proof fn cuts_rise(scene: Scene, group: Span, earlier: Int, later: Int) {
  claim if 0 <= earlier <= later { cut(scene, group, earlier) <= cut(scene, group, later) }
}

proof fn halves_are_groups(whole: Span, group: Span) {
  require is_group_of(whole, group), group.length() >= 2
  decreases whole.length()
  claim is_group_of(whole, halves(group).0) and is_group_of(whole, halves(group).1)

  if group != whole {
    (near, far) = halves(whole)
    if is_group_of(near, group) {
      halves_are_groups(near, group)
    } else {
      halves_are_groups(far, group)
    }
  }
}
