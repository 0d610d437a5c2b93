// Finds the signed licenses that already clash with each other.
import ./clashes { Clash }
import ./productions { Production }
import ./promises { can_coexist }
import ./refusals { Booking, Obstacle }

// A signed license, and each one that's listed before it and that it clashes with.
pub data SignedClash { license: Production, obstacles: List<Obstacle> }

// Whether it names just those of the earlier licenses that clash, in order, and each with every
// clash that's real and no other.
pub spec fn tells_all(found: SignedClash, license: Production, earlier: [Production]) -> Bool {
  opaque
  found.license == license
    and found.obstacles.map(obstacle => obstacle.rival.production)
      == earlier.filter(rival => not can_coexist(license, rival))
    and every obstacle in found.obstacles {
      obstacle.rival.standing == :licensed and every clash: Clash {
        obstacle.clashes.has(clash) == clashes.is_real(clash, license, obstacle.rival.production)
      }
    }
}

// Whether there's one entry for each license that clashes with an earlier one, in listed order.
pub spec fn reports_every_clash(found: [SignedClash], licensed: [Production]) -> Bool {
  opaque
  clashing = range_list(0, licensed.size)
    .filter(at => licensed[..at].any(rival => not can_coexist(licensed[at], rival)))
  found.size == clashing.size
    and every entry, at in clashing { tells_all(found[entry], licensed[at], licensed[..at]) }
}

pub fn find_clashes(licensed: [Production]) -> List<SignedClash> {
  claim reports_every_clash(result, licensed)

  positions = List.filled_by(licensed.size, at => at)
  prove positions == range_list(0, licensed.size)

  positions
    .filter(at => licensed[..at].any(rival => not clashes.are_compatible(licensed[at], rival)))
    .map(at => against(licensed[at], licensed[..at]))
}

fn against(license: Production, earlier: [Production]) -> SignedClash {
  claim tells_all(result, license, earlier)

  rivals = earlier.filter(rival => not clashes.are_compatible(license, rival))
  obstacles = rivals.map(production => Obstacle {
    rival: Booking { production, standing: :licensed },
    clashes: clashes.between(license, production),
  })

  SignedClash { license, obstacles }
}
