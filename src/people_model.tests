// Plays generated histories of invitations and roles through the real server. After each step,
// People has to list just what a plain model does, and a link has to work just when the model says.
import random
import server/scenarios { day, wait }
import ./helpers { Joining, accept, id_of, invited, join_as, restart, send_invitation, signed_in }
import ./main { play }
import ./people
import ./roles { Role }

with scenarios

const names: List<Text> = ["admin", "bea", "cy", "di", "eve"]

type Who = Int where 0 <= it <= 4

type StaffStep = invite(Role) | set_role(Role) | set_disabled(Bool) | correct_name | cancel

type Step = staff(actor: Who, Who, StaffStep) | use_link(Who) | join(Who) | restart | pass_time

// `backer` last sent it or set its role. Disabling an invitation ends its link for good.
data Offer { backer: Who, has_link: Bool = true, age: Duration = 0s }

// `offer` is none once they've accepted.
data Seat { name: Text, role: Role, is_disabled: Bool = false, offer: Offer? = none }

// `links` has the last one that each was mailed, even if its invitation has gone.
type Model { seats: Map<Who, Seat> = Map(), links: Map<Who, Text> = Map() }

fn Model.acts_as(self, who: Who, role: Role) -> Bool {
  @seats.get(who) is some(seat)
    and seat.role == role
    and seat.offer is none
    and not seat.is_disabled
}

fn Model.admins(self) -> List<Who> { @seats.keys().filter(who => @acts_as(who, :admin)) }

fn Model.take_step(edit self, step: Step) {
  match step {
    :staff(actor, who, change) => @take_staff_step(actor, who, change)
    :use_link(who) => @use_link(who)
    :join(who) => @join(who)
    :restart => restart()
    :pass_time => @pass_time()
  }

  // Whatever the step was, only a serving admin's word keeps the offer of a role open.
  admins = @admins()
  @seats.retain((_, seat) => {
    offer = seat.offer else return true
    seat.role is :customer or admins.has(offer.backer)
  })

  // Nobody is kept out by an invitation that's over a week old, unless it's disabled.
  @seats.retain((_, seat) => {
    offer = seat.offer else return true
    offer.age < day * 7 or seat.is_disabled
  })

  wait(5s)  // for what the server does in the background
}

// Two of these make a week and an hour.
fn Model.pass_time(edit self) {
  span = (day * 7 + 1h) / 2
  wait(span, jumps: 2)
  for _, edit seat in @seats {
    if edit seat.offer is some(offer) { offer.age += span }
  }
}

// This skips what the actor isn't allowed to do, which people.tests covers.
fn Model.take_staff_step(edit self, actor: Who, who: Who, change: StaffStep) {
  needs_admin = change is :set_role(_) | :invite(:editor | :admin)
    or @seats.get(who)?.role is some(:editor | :admin)
  is_allowed = @acts_as(actor, :admin) or (@acts_as(actor, :editor) and not needs_admin)
  if actor == who or not is_allowed { return }

  (client, name) = (signed_in(names[actor]), names[who])
  match (change, copy @seats.get(who)) {
    (:invite(role), some(seat)) if seat.offer is none or seat.is_disabled => {
      expect send_invitation(client, name, role) fails e and e.code == "taken"
    }
    (:invite(role), _) => {
      @links[who] = send_invitation(client, name, role)
      @seats[who] = Seat { name, role, offer: Offer { backer: actor } }
    }
    (_, none) => {}
    (:set_role(role), some(seat)) => {
      client.send(Server.people.set_role(id_of(client, name), role))
      @seats[who] = Seat {
        ..seat,
        role,
        offer: seat.offer.map(it => Offer { ..it, backer: actor }),
      }
    }
    (:set_disabled(is_disabled), some(seat)) => {
      client.send(Server.people.set_disabled(id_of(client, name), is_disabled))
      offer = seat.offer.map(it => Offer { ..it, has_link: it.has_link and not is_disabled })
      @seats[who] = Seat { ..seat, is_disabled, offer }
    }
    (:correct_name, some(seat)) => {
      corrected: Text = "{name}, says {names[actor]}"
      client.send(Server.people.correct_name(id_of(client, name), corrected))
      @seats[who] = Seat { ..seat, name: corrected }
    }
    (:cancel, some(seat)) if seat.offer is none => {
      expect client.send(Server.people.withdraw(id_of(client, name))) fails e and e.code == "in_use"
    }
    (:cancel, some(_)) => {
      client.send(Server.people.withdraw(id_of(client, name)))
      _ = @seats.swap_remove(who)
    }
  }
}

fn Model.use_link(edit self, who: Who) {
  link = @links.swap_remove(who) else return
  should_work = @seats.get(who)?.offer?.has_link == true
  expect accept(link) == should_work
  if should_work and edit @seats.get(who) is some(seat) { seat.offer = none }
}

fn Model.join(edit self, who: Who) {
  wait(15m, jumps: 1)  // An address gets only five codes an hour.
  expected: Joining = match @seats.get(who) {
    none => :joined
    some(seat) if seat.offer is none => :taken
    some(seat) => if seat.is_disabled { :disabled } else { :invited }
  }

  expect join_as(names[who], "Typed") == expected
  if expected is :joined { @seats[who] = Seat { name: "Typed", role: :customer } }
}

fn Model.compare_people(self) {
  listed = signed_in(names[@admins()[0]]).send(Server.people.list())
  shown = listed.map(it => (it.email, it.name, it.role.name, it.is_invited, it.is_disabled))
  expected = @seats.map((who, it) => {
    (Text("{names[who]}@example.com"), it.name, it.role.name, it.offer is not none, it.is_disabled)
  })

  expect shown.sorted() == expected.sorted()
}

// Most steps are an admin's, and few accept, so that invitations stay open while admins come and
// go.
fn Model.likely_step(self, edit rng: random.Rng) -> Step {
  [who, anyone] = List.filled_by(2, _ => Who.of(rng.below(names.size)) else never) else never
  (admins, role) = (@admins(), Role.all[rng.below(3)])
  actor = if rng.below(6) == 0 { anyone } else { admins[rng.below(admins.size)] }
  founder = Who.of(rng.below(2)) else never
  match rng.below(38) {
    0..=8 => :staff(actor, who, :invite(role))
    9..=13 => :staff(actor, who, :set_role(role))
    14..=18 => :staff(actor, who, :set_disabled(rng.below(2) == 0))
    19..=21 => :staff(actor, founder, :set_role(:admin))
    22..=24 => :staff(actor, founder, :set_disabled(false))
    25 => :staff(actor, who, :cancel)
    26..=27 => :use_link(who)
    28 => :join(who)
    29..=32 => :pass_time
    33..=36 => :staff(actor, who, :correct_name)
    else => :restart
  }
}

test "accounts, invitations and links all agree with the model" (seed: u32) {
  set_time_limit(5m)
  play(() => {
    _ = invited("bea", :admin)
    var model = Model {}, rng = random.new(seed)
    model.seats[0] = Seat { name: "Admin", role: :admin }
    model.seats[1] = Seat { name: "bea", role: :admin }
    for _ in 0..90 {
      model.take_step(model.likely_step(edit rng))
      model.compare_people()
    }

    for who in model.links.keys() { model.use_link(who) }
  })
}
