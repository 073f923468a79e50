// Which seedlings "Cull the weak" names, and what it does to them.
import ./measures { Quality }
import ./selection { Selection, Verdict }
import ./trial { has_lead }

pub data Weakling { key plant: Size, lead: Int }

// The waiting seedlings whose lead is under the least, which counts in the quality's last decimal.
pub fn falling_short(selection: Selection, quality: Quality, least: Int) -> List<Weakling> {
  // It names just the waiting seedlings that are under the least, each with its own lead.
  claim every weak in result {
    weak.plant < selection.verdicts.size
      and selection.verdicts[weak.plant] == :waiting
      and selection.trial.lead(weak.plant, quality) == some(weak.lead)
      and weak.lead < least
  }

  claim every plant, verdict in selection.verdicts {
    if verdict == :waiting and selection.trial.lead(plant, quality) is some(lead) and lead < least {
      result.has(Weakling { plant, lead })
    }
  }

  // The lowest comes first, ties go in the sheet's order, and none comes twice.
  claim every later in 0..result.size {
    every earlier in 0..later {
      (a, b) = (result[earlier], result[later])
      a.lead < b.lead or (a.lead == b.lead and a.plant < b.plant)
    }
  }

  // No seedling is lost for want of a measurement, its own or the standard's.
  claim every weak in result { has_lead(selection.trial, weak.plant, quality) }

  var found = List<Weakling>()
  for plant, verdict in selection.verdicts {
    invariant every weak in found { weak.plant < plant }
    invariant every later in 0..found.size {
      every earlier in 0..later { found[earlier].plant < found[later].plant }
    }

    invariant every done in 0..plant {
      if selection.verdicts[done] == :waiting
          and selection.trial.lead(done, quality) is some(lead)
          and lead < least {
        found.has(Weakling { plant: done, lead })
      }
    }

    if verdict == :waiting and selection.trial.lead(plant, quality) is some(lead) and lead < least {
      found.push(Weakling { plant, lead })
    }
  }

  found.sorted_by(weak => (weak.lead, weak.plant))
}

// The verdicts as they would be after the cull.
pub fn with_weak_culled(selection: Selection, quality: Quality, least: Int) -> List<Verdict> {
  claim result.size == selection.verdicts.size

  // It culls all that the dialog names, and changes no other verdict.
  claim every plant, verdict in selection.verdicts {
    is_named = any weak in falling_short(selection, quality, least) { weak.plant == plant }
    result[plant] == if is_named { :culled } else { verdict }
  }

  // A plant that's kept or set aside stays so.
  claim every plant, verdict in selection.verdicts {
    verdict == :waiting or result[plant] == verdict
  }

  plants = falling_short(selection, quality, least).map(weak => weak.plant)
  selection.verdicts_with(plants, :culled)
}

// How many waiting seedlings have no lead in this quality, and so can't fall short.
pub fn count_without_lead(selection: Selection, quality: Quality) -> Size {
  selection.trial.plants().count(plant => {
    selection.verdicts[plant] == :waiting and selection.trial.lead(plant, quality) is none
  })
}
