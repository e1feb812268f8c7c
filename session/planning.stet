// Hands a session's records to the planner, and states the planner's promises of those records.

part of session

// Returns the writes that `save` would hand out now, in order, and changes nothing.
pub fn Session.plan(self) -> List<Write<Planned>> fails Refusal {
  claim if succeeds { @steps() returns _ }
  claim if @steps() returns steps {
    succeeds
      and result.size == steps.size
      and every at, write in result { @carries_out(steps[at], write) }
  }

  @steps().map(step => @write_for(step))
}

fn Session.steps(self) -> List<Step> fails Refusal {
  claim if succeeds {
    every entry in @entries {
      if entry.wanted is some(image) { refers_to_wanted(@entries, image) }
    }
  }

  // The planner's promises hold of this session's own records.
  spec before = @entries.map(entry => entry.stored.map(image => image.links))
  spec after = @entries.map(entry => entry.wanted.map(image => image.links))
  claim if succeeds {
    planner.is_safe(before, result) and planner.replay(before, result) == after
  }

  spec edited = @entries.map(entry => entry.has_new_values())
  claim if succeeds {
    every step in result { planner.is_called_for(step, before, after, edited) }
  }

  spec keys = @entries.map(entry => entry.first)
  claim if succeeds { planner.keeps_keys_unique(before, keys, result) }
  claim if succeeds { planner.clears_stages(after, result) }
  claim if succeeds and @uniques() returns sets {
    sets.holdings.is_empty() or planner.keeps_sets_unique(before, after, sets, result)
  }

  claim if succeeds and @uniques() returns sets {
    sets.ends_without_clash()
      and if planner.replaces_nothing(before, after, keys) and not sets.hands_over() {
        planner.is_phased(result)
      }
  }

  claim if succeeds {
    every hops: List<Hop> { not planner.is_loop_in(after, before, hops) }
  }

  claim if fails :empty_reference(_)
      or fails :dangling_reference(_, _)
      or fails :meant_replacement(_) {
    not planner.is_sound(after)
  }

  claim if fails :new_loop(members) {
    any hops: List<Hop> {
      planner.is_loop_in(after, before, hops) and @names_hops(members, hops)
    }
  }

  claim if fails :deleted_loop(members) {
    any hops: List<Hop> {
      planner.is_loop_in(before, after, hops) and @names_hops(members, hops)
    }
  }

  claim if fails :no_order(members, _) and not @schema.has_sets() {
    not planner.replaces_nothing(before, after, keys) and any needs: List<Need> {
      planner.is_deadlock(before, after, keys, needs)
        and @names_hops(members, needs.filter_map(need => need.hop()))
    }
  }

  claim if fails :no_order(_, _) and @uniques() returns sets {
    sets.hands_over() or not planner.replaces_nothing(before, after, keys)
  }

  claim if fails :clash(clash) and @uniques() returns sets {
    any first: Seat {
      any second: Seat {
        sets.is_clash(first, second) and @names_clash(clash, first, second)
      }
    }
  }

  // The records that are written are just those with a pending change, and each has a step that
  // completes it.
  claim if succeeds {
    every step in result {
      step.record < @entries.size and @entries[step.record].is_pending()
    }
  }

  claim if succeeds {
    every index, entry in @entries {
      if entry.is_pending() {
        any step in result { planner.completes(step, index, after[index]) }
      }
    }
  }

  // A write never needs the key of a record that isn't there yet.
  claim if succeeds {
    every at, step in result {
      is_in_turn(@entries, result[..at], step)
        and (step.before is not none or step.after is not none)
    }
  }

  stored = @entries.map(entry => entry.stored.map(image => copy image.links))
  wanted = @entries.map(entry => entry.wanted.map(image => copy image.links))
  has_new_values = @entries.map(entry => entry.has_new_values())
  firsts = @entries.map(entry => entry.first)
  planner.plan(stored, wanted, has_new_values, firsts, @uniques()) catch obstacle {
    fail @refusal_of(obstacle)
  }
}
