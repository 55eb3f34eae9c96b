// The rules that every change to the stored data has to follow, table by table.
//
// To add one, write it as its neighbors are in its table's function, and break it on purpose in
// state.tests. `all_changes` tests each changed row, as it was and as it is now, with none where
// there's no row. `keeps_rule` checks the result on every write. A `proved require` of its answer
// then has `stet prove` show that no route can fail that check.
part of state

pub State is saved_state.Stored {
  keeps_members = true

  // This runs after every change, whichever route made it. If a rule is broken, nothing is saved.
  fn rules(before: State, after: State, edit tx: Tx) {
    // A new table won't compile until it's listed here. Give it a function of its own below.
    State { roles: _, types: _, cores: _, samples: _, scales: _, placements: _, splices: _ } = after
    check_roles(before, after, edit tx)
    check_types(before, after, edit tx)
    check_cores(before, after, edit tx)
    check_samples(before, after, edit tx)
    check_scales_and_placements(before, after, edit tx)
    check_splices(before, after, edit tx)

    // Only the tests that break a rule on purpose skip proofs. package.stet lets nothing else.
    if not tx.skips_proof {
      proved require if before.is_valid() { after.is_valid() }
      proved require after.keeps_depths_of(before)
    }
  }
}

fn check_roles(before: State, after: State, edit tx: Tx) {
  changed_by_admin = tx.keeps_rule(
    "only an admin changes roles",
    after.roles.all_changes(before.roles, (_, _, _) => tx.role >= admin_rank),
  )

  proved require changed_by_admin
}

fn check_types(before: State, after: State, edit tx: Tx) {
  is_lab_lead = before.has_role(tx.user_id, :lab_lead)
  only_added = tx.keeps_rule(
    "a lab lead adds a type, which never changes",
    after.types.all_changes(before.types, (_, was, _) => is_lab_lead and was is none),
  )

  proved require only_added
}

fn check_cores(before: State, after: State, edit tx: Tx) {
  is_technician = before.has_role(tx.user_id, :technician)
  added_corrected_or_removed = tx.keeps_rule(
    "a technician adds or corrects a core, or removes an unused one",
    after.cores.all_changes(before.cores, (id, was, now) => {
      is_technician and match (was, now) {
        (none, _) => true
        (some(earlier), some(later)) => later.is_corrected_copy_of(earlier)
        (some(_), none) => not after.uses_core(id)
      }
    }),
  )

  proved require added_corrected_or_removed

  extended_or_unused = tx.keeps_rule(
    "a core that's in use is only extended",
    after.cores.all_changes(before.cores, (id, was, now) => {
      (some(earlier), some(later)) = (was, now) else return true
      later.core.extends(earlier.core) or not after.uses_core(id)
    }),
  )

  proved require extended_or_unused
}

fn LoggedCore.is_corrected_copy_of(self, earlier: LoggedCore) -> Bool {
  @core.top == earlier.core.top and @logged == earlier.logged and @corrected is not none
}

fn check_samples(before: State, after: State, edit tx: Tx) {
  is_technician = before.has_role(tx.user_id, :technician)
  added_or_withdrawn = tx.keeps_rule(
    "a technician adds or withdraws a sample, which never moves",
    after.samples.all_changes(before.samples, (_, was, now) => {
      is_technician and match (was, now) {
        (none, _) => true
        (some(earlier), some(later)) => later.is_withdrawn_copy_of(earlier)
        (some(_), none) => false
      }
    }),
  )

  proved require added_or_withdrawn

  new_ones_fit = tx.keeps_rule(
    "a new sample is in a core, and has a type",
    after.samples.all_changes(before.samples, (_, was, now) => {
      was is not none or (now is some(sample) and after.has_place_for(sample))
    }),
  )

  proved require new_ones_fit
}

fn Sample.is_withdrawn_copy_of(self, earlier: Sample) -> Bool {
  earlier == Sample { ..self, withdrawal: none }
}

fn State.has_place_for(self, sample: Sample) -> Bool {
  @types.has(sample.type) and @cores.get(sample.core) is some(row) and row.core.has(sample.point)
}

fn check_scales_and_placements(before: State, after: State, edit tx: Tx) {
  is_correlator = before.has_role(tx.user_id, :correlator)
  are_new = after.scales.all_changes(before.scales, (name, _, _) => {
    is_correlator and not before.has_scale(name)
  })

  placed_once = after.placements.all_changes(before.placements, ((name, _), _, _) => {
    not before.has_scale(name) and after.has_scale(name)
  })

  only_added =
    tx.keeps_rule("a correlator adds a scale, which never changes", are_new and placed_once)
  proved require only_added

  placed_by_ties = after.scales.all_changes(before.scales, (name, _, now) => {
    now is not some(scale) or tie_check.passes(after, name, scale.cores)
  })

  // The other rules are proved from any stored rows at all, but this one would be broken if a new
  // scale's name already had placements. So `guard_rule` checks it on every write, and it's proved
  // given `is_valid`, which rules that out.
  tx.guard_rule("a scale's placements are those of its ties", placed_by_ties)
  if not tx.skips_proof {
    proved require if before.is_valid() { placed_by_ties }
  }
}

fn check_splices(before: State, after: State, edit tx: Tx) {
  is_correlator = before.has_role(tx.user_id, :correlator)
  only_added = tx.keeps_rule(
    "a correlator adds a splice, which never changes",
    after.splices.all_changes(before.splices, (_, was, now) => {
      is_correlator and was is none and now is some(saved) and after.has_scale(saved.scale)
    }),
  )

  proved require only_added

  // A piece that ran past the end of its core would hide a gap.
  pieces_fit = tx.keeps_rule(
    "each piece of a splice lies within its core",
    after.splices.all_changes(before.splices, (_, _, now) => {
      now is not some(saved)
        or saved.splice.pieces.all(piece => after.has_all_of(piece, saved.scale))
    }),
  )

  proved require pieces_fit
}

// Rule 6 in NOTES.md. No change moves a core on any scale. It may only remove one, or move or cut
// off any point of it, if nothing refers to it, and nothing ever stops referring to a core.
spec fn State.keeps_depths_of(self, before: State) -> Bool {
  (every id: CoreId {
    if before.refers_to(id) { @refers_to(id) }
  })
    and every scale: Text, id: CoreId {
      if before.has_scale(scale) and before.cores.row(id) is some(was) {
        @has_scale(scale) and match @cores.row(id) {
          some(now) => {
            (earlier, later) = (before.place(scale, id, was.core), @place(scale, id, now.core))
            identical(later.placement, earlier.placement)
              and (later.keeps_depths_of(earlier) or not before.refers_to(id))
          }
          none => not before.refers_to(id)
        }
      }
    }
}

// No placement is without its scale. Every change keeps this true, so a proof may rely on it.
pub spec fn State.is_valid(self) -> Bool {
  every key: (Text, CoreId) {
    @placements.row(key) is none or @scales.row(key.0) is not none
  }
}

pub proof fn new_state_is_valid() { claim State {}.is_valid() }
