// A family's partners, the requests that are waiting for an answer, and the families it blocks.
import calls
import icons { Icon }
import widgets/dialog
import ../../share/calendar { Month }
import ../../src/blocks
import ../../src/children
import ../../src/partners { Connection, Standing }
import ./ask_button { AskButton }
import ./block_views { BlockedList }
import ./layout { Shell }
import ./match_views { FamilyCard }

const groups: [(Standing, Str)] = [
  (:they_asked, "Waiting for your answer"),
  (:partners, "Your partners"),
  (:we_asked, "Waiting for their answer"),
  (:we_closed, "Turned down or ended by you"),
]

view PartnersScreen() at "/partners" in Shell {
  live connections = await Server.partners.list()
  live blocked = await Server.blocks.list()
  live today = await Server.children.this_month()

  <title>"Partners"</title>
  <hgroup>
    <h1>"Partners"</h1>
    <p>"The families that you pass clothes to and from, size after size."</p>
  </hgroup>
  if @connections.is_empty() {
    <div class="empty">
      <p>"You have no partners yet. Ask one of the families that your children match with."</p>
      <a class="button" href="/matches">"See your matches"</a>
    </div>
  }
  for (standing, heading) in groups key standing {
    group = @connections.filter(it => it.tie.standing == standing)
    if group.is_empty() { continue }
    <h2 class="group-heading">{heading}</h2>
    for connection in group key connection.family.id {
      <ConnectionCard connection={connection} today={@today}/>
    }
  }
  <BlockedList families={@blocked}/>
}

view ConnectionCard(connection: Connection, today: Month) {
  live family = connection.family

  <FamilyCard family={@family} today={today} is_partner={connection.tie.standing is :partners}>
    view buttons() { <Decisions connection={connection}/> }
    if not connection.message.is_blank() { <p class="quote">"“{connection.message}”"</p> }
    if connection.tie.standing is :they_asked {
      <p class="muted">"Partners see each other's contact details and children's names."</p>
    }
    if connection.contact is some(contact) {
      <p class="contact"><Icon name={icons.phone}/>{contact}</p>
    }
    if @family.is_known_disabled {
      <p class="alert warning">"This family's account has been closed."</p>
    } else if @family.matches.is_empty() {
      <p class="muted">
        "No sizes line up just now. New ones will show here as you both add sizes."
      </p>
    }
  </FamilyCard>
}

view Decisions(connection: Connection) {
  live name = connection.family.name
  live decision = calls.deciding_on(connection.tie)

  match connection.tie.standing {
    :they_asked => {
      <button
        aria-label="Turn down the {@name} family"
        on.click={
          detail = "They won't be able to ask again, though you can ask them."
          if await dialog.confirm(
            "Turn down the {@name} family?",
            detail: detail,
            accept: "Turn down",
          ) {
            await Server.partners.answer(@decision.seen, false)
          }
        }
      >
        "No, thanks"
      </button>
      <button
        class="primary"
        aria-label="Accept the {@name} family"
        on.click={await Server.partners.answer(@decision.seen, true)}
      >
        "Become partners"
      </button>
    }
    :we_asked => <button
      aria-label="Stop asking the {@name} family"
      on.click={await Server.partners.take_back(@decision.seen)}
    >
      "Take back request"
    </button>
    :partners => <button
      class="ghost"
      aria-label="End with the {@name} family"
      on.click={
        question = "Stop being partners with the {@name} family?"
        detail =
          "Any promises between you will be called off. Only you will be able to start it again."
        if await dialog.confirm(question, detail: detail, accept: "End it", is_destructive: true) {
          await Server.partners.end(@decision.seen)
        }
      }
    >
      "End partnership"
    </button>
    else => if not connection.family.matches.is_empty() { <AskButton family={connection.family}/> }
  }
}
