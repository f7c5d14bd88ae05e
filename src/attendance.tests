import ./fixtures { small_roll }

// Ann and Di are present. Each proxy is a member and a holder.
fn attendance_with(
  proxies: [(Str, Str)],
  rules: ProxyRules = ProxyRules { max_held: 2 },
) -> Attendance {
  Attendance.of(small_roll(), rules, ["Ann", "Di"], proxies.map(((member, holder)) => Proxy {
    member,
    holder,
  }))
}

fn Attendance.faults(self) -> List<ProxyFault> { @void_proxies.map(void => void.fault) }

test "a member who signs in twice is there once, and a stranger isn't there" {
  attendance = Attendance.of(small_roll(), ProxyRules { max_held: 0 }, ["Bo", "Zed", "bo"], [])
  expect attendance.presences == [:absent, :in_person, :absent, :absent, :absent]
  expect attendance.strangers == ["Zed"]
}

test "an absent member is represented by a holder who is present" {
  attendance = attendance_with([("Bo", "Ann"), ("Cy", "Di")])
  expect attendance.presences == [:in_person, :by_proxy(0), :by_proxy(3), :in_person, :absent]
  expect attendance.faults() == []
}

test "a void proxy changes nothing, and has a reason" {
  (member, holder, fault) = each(
    ("Zed", "Ann", ProxyFault.unknown_member),
    ("Bo", "Zed", ProxyFault.unknown_holder),
    ("Di", "Ann", ProxyFault.member_present),
    ("Ann", "Ann", ProxyFault.member_present),
    ("Bo", "Cy", ProxyFault.holder_absent),
    ("Bo", "Bo", ProxyFault.holder_absent),
  )
  attendance = attendance_with([(member, holder)])
  expect attendance.presences == attendance_with([]).presences
  expect attendance.void_proxies == [VoidProxy { proxy: Proxy { member, holder }, fault }]
}

test "a proxy can't be passed along a chain" {
  expect attendance_with([("Bo", "Ann"), ("Cy", "Bo")]).faults() == [:holder_absent]
}

test "a member's first usable proxy stands" {
  attendance = attendance_with([("Bo", "Cy"), ("Bo", "Di"), ("Bo", "Ann")])
  expect attendance.presences[1] == :by_proxy(3)
  expect attendance.faults() == [:holder_absent, :already_represented]
}

test "a holder keeps the first proxies up to the limit, and void ones don't use it up" {
  attendance =
    attendance_with([("Di", "Ann"), ("Ed", "Ann"), ("Ed", "Ann"), ("Cy", "Ann"), ("Bo", "Ann")])
  expect attendance.presences == [:in_person, :absent, :by_proxy(0), :in_person, :by_proxy(0)]
  expect attendance.faults() == [:member_present, :already_represented, :holder_full]
}

test "the orders can ban proxies, or keep them within a region" {
  expect attendance_with([("Bo", "Ann")], ProxyRules { max_held: 0 }).faults() == [:not_allowed]
  local = ProxyRules { max_held: 2, same_region_only: true }
  expect attendance_with([("Bo", "Ann"), ("Ed", "Ann")], local).faults() == [:other_region]
}
