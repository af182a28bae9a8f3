// People change one another's accounts in generated orders. What each is told, whose links work and
// what's under Accounts have to be what a short model of NOTES.md gives.
import server/scenarios { TestClient, anonymous, as_user, checkpoint }
import ./account
import ./helpers/accounts { director, invited, joins_by, mailed_code }
import ./main { play }
import ./people
import ./roles { Role }

with scenarios

// The first three begin as a director, a coordinator and an educator. The others have no account.
const names = ["dana", "cora", "ed", "sam", "fay"]

type Who = Int where 0 <= it < 5
type Newcomer = Int where 3 <= it < 5

// Dee is the first director, whom no step changes.
type Actor = dee | dana | cora | other(Who)

type Action =
  | invite(Newcomer, Role)
  | invite_educator(Who)
  | set_role(Who, Role)
  | disable(Who)
  | enable(Who)
  | withdraw(Newcomer)
  | join(Who)

data Step { by: Actor, action: Action }

fn Actor.email(self) -> Text {
  match self {
    :dee => "director@example.com"
    :dana => email_of(0)
    :cora => email_of(1)
    :other(who) => email_of(who)
  }
}

fn email_of(who: Who) -> Text { "{names[who]}@example.com" }

// ## The model

// `sender` is none once they've joined.
data Account { role: Role, sender: Text? = none, is_disabled: Bool = false, has_link: Bool = false }

// By email address.
data Model { accounts: Map<Text, Account> }

// Returns whether the step is accepted.
fn Model.apply(edit self, step: Step) -> Bool {
  by = step.by.email()
  is_accepted = match step.action {
    :invite(who, role) => @invite(by, email_of(who), role)
    :invite_educator(who) => @invite(by, email_of(who), :educator)
    :set_role(who, role) => @set_role(by, email_of(who), role)
    :disable(who) => @set_disabled(by, email_of(who), true)
    :enable(who) => @set_disabled(by, email_of(who), false)
    :withdraw(who) => @withdraw(by, email_of(who))
    :join(who) => @join(email_of(who))
  }

  now = copy self
  @accounts.retain((_, it) => it.sender.map(sender => now.may_send(sender, it.role)) else true)
  is_accepted
}

// Gives none for someone who can't sign in.
fn Model.role_of(self, email: Str) -> Role? {
  account = try @accounts.get(email)
  if account.is_disabled or account.sender is not none { none } else { account.role }
}

fn Model.may_send(self, by: Str, role: Role) -> Bool {
  @role_of(by) == :director or (@role_of(by) == :coordinator and role is :educator)
}

fn Model.may_change(self, by: Str, email: Str) -> Bool {
  by != email and @accounts.get(email) is some(account) and @may_send(by, account.role)
}

fn Model.invite(edit self, by: Str, email: Str, role: Role) -> Bool {
  if not @may_send(by, role) { return false }
  if @accounts.get(email) is some(taken) {
    if taken.sender is none or taken.is_disabled or not @may_change(by, email) { return false }
  }

  @accounts[email] = Account { role, sender: Text(by), has_link: true }
  true
}

fn Model.set_role(edit self, by: Str, email: Str, role: Role) -> Bool {
  if @role_of(by) != :director or not @may_change(by, email) { return false }
  edit account = @accounts.get(email) else return false
  account.role = role
  if account.sender is not none { account.sender = Text(by) }
  true
}

fn Model.set_disabled(edit self, by: Str, email: Str, is_disabled: Bool) -> Bool {
  if not @may_change(by, email) or not (is_disabled or @role_of(by) == :director) { return false }
  edit account = @accounts.get(email) else return false
  account.is_disabled = is_disabled
  if is_disabled { account.has_link = false }
  true
}

fn Model.withdraw(edit self, by: Str, email: Str) -> Bool {
  if not @may_change(by, email) or @accounts.get(email)?.sender is none { return false }
  if @accounts.get(email)?.is_disabled == true and @role_of(by) != :director { return false }
  _ = @accounts.swap_remove(email)
  true
}

fn Model.join(edit self, email: Str) -> Bool {
  edit account = @accounts.get(email) else return false
  if not account.has_link { return false }
  account = Account { role: account.role }
  true
}

// Each has an address, a role's name, and whether it's invited and disabled.
type Listing = List<(Text, Text, Bool, Bool)>

fn Model.listing(self) -> Listing {
  @accounts
    .map((email, it) => (copy email, Text(it.role.name), it.sender is not none, it.is_disabled))
    .sorted()
}

// ## The server

// `codes` has the newest link that was mailed to each address.
data Center { dee: TestClient, codes: Map<Text, Text> = Map() }

fn Center.apply(edit self, step: Step) -> Bool {
  call = match step.action {
    :invite(who, role) => return @invite(step.by, who, role)
    :invite_educator(who) => return @invite(step.by, who, :educator)
    :join(who) => return joins_by(@codes.get(email_of(who)) else "no link")
    :set_role(who, role) => Server.people.set_role(@id_of(who), role)
    :disable(who) => Server.people.set_disabled(@id_of(who), true)
    :enable(who) => Server.people.set_disabled(@id_of(who), false)
    :withdraw(who) => Server.people.withdraw(@id_of(who))
  }

  client = sign_in(step.by) else return false
  is_accepted(client.post_call(call).status())
}

fn Center.invite(edit self, by: Actor, who: Who, role: Role) -> Bool {
  (client, since) = (sign_in(by) else return false, checkpoint())
  reply = client.post_call(Server.people.invite(names[who], email_of(who), role))
  if reply.status() == 200 { @codes[email_of(who)] = mailed_code(names[who], since) }
  is_accepted(reply.status())
}

fn sign_in(actor: Actor) -> TestClient? {
  reply = anonymous().post_call(Server.account.sign_in(actor.email(), "a-password"))
  if is_accepted(reply.status()) { as_user(actor.email()).with_login(reply) } else { none }
}

// A 500 would mean that a mutation had left it to the rules on every save.
fn is_accepted(status: Int) -> Bool {
  expect status is 200 | 400 | 403 | 404 | 409
  status == 200
}

fn Center.everyone(self) -> List<people.Person> {
  @dee.send(Server.people.list()) catch e { panic("Accounts can't be read: {e.message}") }
}

fn Center.id_of(self, who: Who) -> Text {
  @everyone().first_where(it => it.email == email_of(who))?.id else "nobody"
}

fn Center.listing(self) -> Listing {
  @everyone().map(it => (copy it.email, Text(it.role.name), it.is_invited, it.is_disabled)).sorted()
}

fn Model.is_changed_by(self, step: Step) -> Bool {
  var after = copy self
  after.apply(step) and after != self
}

// Most steps would be refused, so each round takes its first, and then one that changes something.
test "accounts and invitations are as the model says, after any steps" (rounds: [[Step; 12]; 30]) {
  set_time_limit(5m)
  play(() => {
    var center = Center { dee: director() }, model = Model { accounts: Map() }
    model.accounts[Actor.dee.email()] = Account { role: :director }
    for who, role in [Role.director, :coordinator, :educator] {
      _ = invited(names[who], role)
      model.accounts[email_of(who)] = Account { role }
    }

    for steps in rounds {
      for step in [steps[0], steps[1..].first_where(it => model.is_changed_by(it)) else steps[1]] {
        expect center.apply(step) == model.apply(step)
        expect center.listing() == model.listing()
      }
    }
  })
}
