// Works out who is there in person, and whose proxy stands.
import json { Json }
import ./rolls { Roll }
import ./seats { Presence }

// Proxies aren't allowed if `max_held` is 0.
pub data ProxyRules is Json { max_held: Size, same_region_only: Bool = false }

// `member` has asked `holder` to vote for them.
pub data Proxy is Json { member: Text, holder: Text }

pub table ProxyFault  | reason: Str {
  not_allowed         | "proxies aren't allowed on this kind of motion"
  unknown_member      | "the member isn't on the roll"
  unknown_holder      | "the holder isn't on the roll"
  member_present      | "the member is present in person"
  already_represented | "an earlier proxy of the member's stands"
  holder_absent       | "the holder isn't present in person"
  other_region        | "the holder is from another region"
  holder_full         | "the holder already has as many proxies as are allowed"
}

pub data VoidProxy { proxy: Proxy, fault: ProxyFault }

// `presences` has an item for each member. `strangers` were marked present but aren't on the roll.
pub data Attendance {
  presences: List<Presence>,
  strangers: List<Text>,
  void_proxies: List<VoidProxy>,
}

pub spec fn is_marked_present(roll: Roll, present: [Text], member: Int) -> Bool {
  any name in present { roll.find(name) is some(at) and at == member }
}

pub spec fn gave_proxy(roll: Roll, proxies: [Proxy], member: Int, holder: Int) -> Bool {
  any proxy in proxies {
    roll.find(proxy.member) is some(from)
      and from == member
      and roll.find(proxy.holder) is some(to)
      and to == holder
  }
}

pub spec fn held_by(presences: [Presence], holder: Int) -> Int {
  presences.count(presence => presence is :by_proxy(each) and each == holder)
}

// Whether the member and the holder are from the same region, or needn't be.
pub spec fn regions_allow(roll: Roll, rules: ProxyRules, member: Int, holder: Int) -> Bool {
  not rules.same_region_only or roll.members[member].region == roll.members[holder].region
}

// A proxy is proper if its holder is there in person, and the regions allow it. Such a proxy leaves
// its member absent only if the holder is at the limit.
pub spec fn fails_only_at_limit(
  proxy: Proxy,
  roll: Roll,
  rules: ProxyRules,
  presences: [Presence],
) -> Bool {
  member = roll.find(proxy.member) else return true
  holder = roll.find(proxy.holder) else return true
  is_proper = presences[holder] == :in_person and regions_allow(roll, rules, member, holder)
  not is_proper or presences[member] != :absent or held_by(presences, holder) >= rules.max_held
}

// Why a proxy is void, given who is already present or represented, or none if it stands.
spec fn fault_of(
  proxy: Proxy,
  roll: Roll,
  rules: ProxyRules,
  presences: [Presence],
) -> ProxyFault? {
  if rules.max_held == 0 { return :not_allowed }
  member = roll.find(proxy.member) else return :unknown_member
  holder = roll.find(proxy.holder) else return :unknown_holder
  if presences.get(member) == :in_person { return :member_present }
  if presences.get(member) != :absent { return :already_represented }
  if presences.get(holder) != :in_person { return :holder_absent }
  if not regions_allow(roll, rules, member, holder) { return :other_region }
  if held_by(presences, holder) >= rules.max_held { :holder_full } else { none }
}

// Who is present or represented, once each of these proxies has been considered in turn.
pub spec fn presences_after(
  proxies: [Proxy],
  roll: Roll,
  rules: ProxyRules,
  present: [Text],
) -> [Presence] {
  claim result.size == roll.members.size

  proxy = proxies.last()
    else return range_list(0, roll.members.size)
      .map(member => if is_marked_present(roll, present, member) {
        Presence.in_person
      } else {
        Presence.absent
      })

  before = presences_after(proxies[..proxies.size - 1], roll, rules, present)
  if fault_of(proxy, roll, rules, before) is none
      and roll.find(proxy.member) is some(member)
      and roll.find(proxy.holder) is some(holder) {
    before.with_item_at(member, :by_proxy(holder))
  } else {
    before
  }
}

// The proxies that didn't stand when their turn came, in their order and with the reasons.
pub spec fn voided(
  proxies: [Proxy],
  roll: Roll,
  rules: ProxyRules,
  present: [Text],
) -> [VoidProxy] {
  proxy = proxies.last() else return []
  earlier = proxies[..proxies.size - 1]
  fault = fault_of(proxy, roll, rules, presences_after(earlier, roll, rules, present))
    else return voided(earlier, roll, rules, present)
  voided(earlier, roll, rules, present) + [VoidProxy { proxy, fault }]
}

// Proxies are taken in the order of the list, so the earlier of two that clash stands.
pub fn Attendance.of(
  roll: Roll,
  rules: ProxyRules,
  present: [Text],
  proxies: [Proxy],
) -> Attendance {
  claim result.presences.size == roll.members.size
  claim every member, presence in result.presences {
    (presence == :in_person) == is_marked_present(roll, present, member)
  }

  // A vote is only held by somebody whom the member named, and who is there in person.
  claim every member, presence in result.presences {
    if presence is :by_proxy(holder) {
      gave_proxy(roll, proxies, member, holder)
        and is_marked_present(roll, present, holder)
        and regions_allow(roll, rules, member, holder)
    }
  }

  claim every holder in 0..roll.members.size { held_by(result.presences, holder) <= rules.max_held }
  claim every proxy in proxies { fails_only_at_limit(proxy, roll, rules, result.presences) }

  claim result.presences == presences_after(proxies, roll, rules, present)
  claim result.void_proxies == voided(proxies, roll, rules, present)
  claim result.strangers == present.filter(name => roll.find(name) is none)

  // No proxy is lost, and none both stands and is listed as void.
  claim result.presences.count(presence => presence is :by_proxy(_)) + result.void_proxies.size
    == proxies.size

  var presences = List.filled(roll.members.size, Presence.absent), strangers = List<Text>()
  for at, name in present {
    invariant every member, presence in presences {
      (presence == :in_person) == is_marked_present(roll, present[..at], member)
    }

    invariant every presence in presences { presence is not :by_proxy(_) }

    if roll.find(name) is some(member) {
      presences[member] = :in_person
    } else {
      strangers.push(name)
    }
  }

  var held = List.filled(roll.members.size, Size(0)), void_proxies = List<VoidProxy>()
  for at, proxy in proxies {
    invariant presences == presences_after(proxies[..at], roll, rules, present)
    invariant void_proxies == voided(proxies[..at], roll, rules, present)
    invariant presences.count(presence => presence is :by_proxy(_)) + void_proxies.size == at
    invariant every holder, count in held {
      count == held_by(presences, holder) and count <= rules.max_held
    }

    (member, holder) = validate(proxy, roll, rules, presences, held) catch fault {
      void_proxies.push(VoidProxy { proxy, fault })
      continue
    }

    presences[member] = :by_proxy(holder)
    held[holder] += 1
  }

  Attendance { presences, strangers, void_proxies }
}

// Returns the positions of the member and the holder. `held` is how many proxies each has so far.
fn validate(
  proxy: Proxy,
  roll: Roll,
  rules: ProxyRules,
  presences: [Presence],
  held: [Size],
) -> (Size, Size) {
  if rules.max_held == 0 { fail ProxyFault.not_allowed }
  member = roll.find(proxy.member) else fail ProxyFault.unknown_member
  holder = roll.find(proxy.holder) else fail ProxyFault.unknown_holder
  match presences[member] {
    :in_person => fail ProxyFault.member_present
    :by_proxy(_) => fail ProxyFault.already_represented
    :absent => {}
  }

  // This also rules out a proxy to oneself, and one that's passed along a chain.
  if presences[holder] != :in_person { fail ProxyFault.holder_absent }
  if rules.same_region_only and roll.members[member].region != roll.members[holder].region {
    fail ProxyFault.other_region
  }

  if held[holder] >= rules.max_held { fail ProxyFault.holder_full }

  (member, holder)
}
