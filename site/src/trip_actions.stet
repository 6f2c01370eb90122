// The buttons with which a traveler submits, withdraws, deletes or corrects a trip.
import calls
import editing { Draft }
import form_state
import icons { Icon }
import router
import widgets/dialog
import widgets/toasts
import ../../share/remarks { RemarkText }
import ../../src/corrections
import ../../src/my_trips { TripDetail }
import ../../src/stamps { Stamp }
import ../../src/submitting
import ./answer_form

pub view NextStep(trip: TripDetail) {
  match trip.status {
    :draft | :returned | :withdrawn => <Submit trip={trip}/>
    :waiting => <Withdraw stamp={trip.quote.version}/>
    :accepted => <p class="status success">"Accepted for payment"</p>
  }
}

view Submit(trip: TripDetail) {
  live decision = calls.deciding_on(trip.quote)
  live obstacle: Text? = if trip.questions.any(answer_form.is_unsaved) {
    "Save your answers first."
  } else if form_state.is_dirty("reason") {
    "Save your reason first."
  } else {
    trip.obstacle
  }

  if trip.amendment is some(amendment) {
    <ReasonForm id={trip.quote.version.id} reason={amendment.reason}/>
  }
  <button
    class="primary"
    disabled={@obstacle is not none}
    on.click={
      await Server.submitting.submit(@decision.seen)
      toasts.show("Your claim has been submitted.", kind: :success)
    }
  >
    <Icon name={icons.send}/>"Submit for approval"
  </button>
  if @obstacle is some(reason) { <small class="muted">{reason}</small> }
}

view ReasonForm(id: Str, reason: RemarkText) {
  var draft = Draft.of(reason)

  <form
    id="reason"
    class="answer"
    edits={edit @draft}
    key={id}
    on.submit={await Server.corrections.explain(id, form)}
  >
    <label>"Reason for the correction" <textarea value={edit @draft}></textarea></label>
    <div class="row"><button class="small end">"Save reason"</button></div>
  </form>
}

view Withdraw(stamp: Stamp) {
  live decision = calls.deciding_on(stamp)

  <button on.click={await Server.submitting.withdraw(@decision.seen)}>
    <Icon name={icons.undo_2}/>"Withdraw to change it"
  </button>
}

pub view Delete(stamp: Stamp) {
  live decision = calls.deciding_on(stamp)
  live detail = if stamp.steps > 0 {
    "Approvers will still see what you submitted, marked as withdrawn."
  } else {
    "This can't be undone."
  }

  <button
    class="ghost"
    on.click={
      if await dialog.confirm(
        "Delete this trip?",
        detail: @detail,
        accept: "Delete the trip",
        is_destructive: true,
      ) {
        await Server.submitting.delete(@decision.seen)
        router.replace("/")
      }
    }
  >
    "Delete"
  </button>
}

pub view Correct(stamp: Stamp) {
  live decision = calls.deciding_on(stamp)

  <button
    on.click={
      await Server.corrections.start(@decision.seen)
      router.replace("/trips/{stamp.id}")
    }
  >
    <Icon name={icons.pencil}/>"Correct this claim"
  </button>
}

pub view Discard(stamp: Stamp, is_draft: Bool) {
  live decision = calls.deciding_on(stamp)
  live detail = if is_draft {
    "The accepted version will stand."
  } else {
    "The accepted version will stand. Approvers will still see what you submitted, marked as withdrawn."
  }

  <button
    class="ghost"
    on.click={
      if await dialog.confirm(
        "Discard this correction?",
        detail: @detail,
        accept: "Discard the correction",
        is_destructive: true,
      ) {
        await Server.corrections.discard(@decision.seen)
      }
    }
  >
    "Discard"
  </button>
}
