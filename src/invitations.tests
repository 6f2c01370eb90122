// An invitation lasts only as long as whoever sent it is an administrator.
import random
import tasks
import test_tabs { css }
import server/scenarios { TestClient, anonymous, checkpoint, kill, start, wait }
import ./account
import ./helpers/clients { id_of, invitation_code, invited, mailed_code, signed_in }
import ./helpers/samples { pick }
import ./main { play }
import ./people
import ./reset
import ./roles { Role }

with scenarios

fn can_join(code: Str) -> Bool {
  anonymous().send(Server.reset.set_password(code, "a-password")) catch refusal {
    expect refusal.code == "bad-link"
    return false
  }

  true
}

fn names_listed(admin: TestClient) -> List<Text> {
  admin.send(Server.people.list()).map(person => copy person.name).sorted()
}

test "disabling or demoting an administrator ends the invitations that they sent last, for good"
    with test_tabs {
  set_time_limit(2m)
  (removal, restoral) = each(("Disable", "Enable"), ("Make approver", "Make administrator"))
  play(() => {
    (admin, (eve, _)) = (signed_in("admin"), invited("eve", :admin))
    expect can_join(invitation_code(eve, "cy", :traveler))
    (for_di, _) = (invitation_code(eve, "di", :admin), invitation_code(eve, "ed", :traveler))
    for_ed = invitation_code(admin, "ed", :traveler)

    tab = admin.open_tab("/people")
    for choice in [removal, restoral] {
      tab.click("Change eve@example.com")
      tab.click(choice)
      expect not can_join(for_di)
      expect not tab.has_text(css("table"), "di@example.com")
      expect names_listed(admin) == ["Admin", "cy", "ed", "eve"]
    }

    expect can_join(invitation_code(admin, "di", :traveler)) and can_join(for_ed)
    for name in ["cy", "di", "ed"] {
      me = signed_in(name).send(Server.account.me())
      expect me.name == name and not me.is_admin
    }
  })
}

test "a link that the invitee asks for again still ends with the invitation's sender" {
  play(() => {
    (admin, (eve, eve_id)) = (signed_in("admin"), invited("eve", :admin))
    _ = invitation_code(eve, "di", :admin)
    wait(11m)
    since = checkpoint()
    anonymous().send(Server.reset.send_link("di@example.com"))
    code = mailed_code("di", since)
    admin.send(Server.people.set_disabled(eve_id, true))
    expect not can_join(code)

    afterwards = checkpoint()
    wait(11m)
    anonymous().send(Server.reset.send_link("di@example.com"))
    wait(1m)
    expect afterwards.outgoing_calls("MAIL di@example.com").is_empty()
  })
}

test "an administrator who is removed as they invite, and as a link is used, leaves no invitation" {
  set_time_limit(2m)
  (is_demoted, first) = (each(true, false), each(0..3))
  play(() => {
    (admin, (eve, eve_id)) = (signed_in("admin"), invited("eve", :admin))
    joining = Server.reset.set_password(invitation_code(eve, "cy", :admin), "a-password")
    removing = if is_demoted {
      Server.people.set_role(eve_id, :traveler)
    } else {
      Server.people.set_disabled(eve_id, true)
    }

    inviting = Server.people.invite("di", "di@example.com", :admin)
    rivals = [(anonymous(), joining), (copy admin, removing), (eve, inviting)]
    simulate(only: [], () => {
      replies = tasks.map_index(
        3,
        i => rivals[(first + i) % 3].0.post_call(rivals[(first + i) % 3].1).status(),
      )
      (has_joined, is_removed) = (replies[(3 - first) % 3] == 200, replies[(4 - first) % 3] == 200)
      expect is_removed
      expect names_listed(admin)
        == if has_joined { ["Admin", "cy", "eve"] } else { ["Admin", "eve"] }
    })
  })
}

// ## Any run of changes to people

type Move = invite_afresh | invite_again | join | give_role | disable | enable | withdraw | restart

// Until they join, they have the `sender` of their latest link. `code` is from that link.
data Someone {
  name: Text,
  role: Role,
  sender: Int? = none,
  code: Text = "",
  has_working_link: Bool = false,
  is_disabled: Bool = false,
  is_removed: Bool = false,
}

fn Someone.is_admin(self) -> Bool { @role is :admin and @sender is none and not @is_disabled }

// `orphaned` counts the invitations that ended with their senders.
data Roster { people: List<Someone>, orphaned: Int = 0 }

test "whatever administrators do to each other, just the invitations of those who remain work" (
  seed: u32,
) {
  set_time_limit(5m)
  play(() => { _ = run_of_changes(seed) })
}

test "a run of changes to people has invitations that end with their senders" {
  set_time_limit(2m)
  play(() => { expect run_of_changes(1).orphaned >= 5 })
}

fn run_of_changes(seed: u32) -> Roster {
  var dice = random.new(seed), roster = Roster { people: [Someone { name: "admin", role: :admin }] }
  moves: List<Move> = Move.all + [:invite_afresh, :invite_afresh, :join, :join]
  for _ in 0..200 {
    move = pick(edit dice, moves)
    admins = roster.places_of(it => it.is_admin())
    targets = match (move, dice.below(2)) {
      (:give_role | :disable, 0) => copy admins
      (:invite_again | :join, 0) => roster.places_of(it => it.has_working_link) + [0]
      else => roster.places_of(_ => true)
    }

    (actor, target) = (pick(edit dice, admins), pick(edit dice, targets))
    roster.make(move, actor, target, pick(edit dice, [Role.admin, :admin, :approver, :traveler]))
    roster.end_orphans()
    roster.compare(actor)
  }

  for target in 0..roster.people.size { roster.try_link(target) }
  roster
}

fn Roster.places_of(self, is_wanted: fn(Someone) -> Bool) -> List<Int> {
  List.filled_by(@people.size, i => Int(i)).filter(i => is_wanted(@people[i]))
}

fn Roster.make(edit self, move: Move, actor: Int, target: Int, role: Role) {
  (client, was) = (signed_in(@people[actor].name), copy @people[target])
  match move {
    :restart => {
      kill()
      start([])
    }
    :join => @try_link(target)
    :invite_afresh => @people.push(invitee(client, actor, "guest{@people.size}", role))
    :invite_again => if was.is_removed or (was.sender is not none and not was.is_disabled) {
      @people[target] = invitee(client, actor, was.name, role)
    }
    _ if was.is_removed or target == actor => {}
    :give_role => {
      client.send(Server.people.set_role(id_of(client, was.name), role))
      @people[target].role = role
    }
    :disable | :enable => {
      client.send(Server.people.set_disabled(id_of(client, was.name), move is :disable))
      @people[target].is_disabled = move is :disable
      if move is :disable { @people[target].has_working_link = false }
    }
    :withdraw => if was.sender is not none {
      client.send(Server.people.withdraw(id_of(client, was.name)))
      @remove(target)
    }
  }
}

fn invitee(client: TestClient, sender: Int, name: Text, role: Role) -> Someone {
  Someone { name, role, sender, code: invitation_code(client, name, role), has_working_link: true }
}

fn Roster.try_link(edit self, target: Int) {
  edit person = @people[target]
  if person.code.is_empty() { return }
  expect can_join(person.code) == person.has_working_link
  if person.has_working_link { (person.sender, person.has_working_link) = (none, false) }
}

fn Roster.end_orphans(edit self) {
  orphans =
    @places_of(it => not it.is_removed and it.sender is some(i) and not @people[i].is_admin())
  for target in orphans { @remove(target) }
  @orphaned += orphans.size
}

fn Roster.remove(edit self, target: Int) {
  (@people[target].is_removed, @people[target].has_working_link) = (true, false)
}

fn Roster.compare(self, admin: Int) {
  listed = signed_in(@people[admin].name).send(Server.people.list())
  expected = @people.filter(it => not it.is_removed)
  expect listed
      .map(it => (it.name.lower_ascii(), it.role.rank(), it.is_invited, it.is_disabled))
      .sorted()
    == expected
      .map(it => (copy it.name, it.role.rank(), it.sender is not none, it.is_disabled))
      .sorted()
}
