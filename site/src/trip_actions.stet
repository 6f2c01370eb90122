// The buttons with which a traveler submits, withdraws or deletes a trip.
import calls
import icons { Icon }
import router
import widgets/dialog
import widgets/toasts
import ../../src/my_trips { TripDetail, Version }
import ../../src/submitting
import ./answer_form

pub view NextStep(trip: TripDetail) {
  match trip.status {
    :draft | :returned | :withdrawn => <Submit trip={trip}/>
    :waiting => <Withdraw version={trip.quote.version}/>
    :accepted => <p class="status success">"Accepted for payment"</p>
  }
}

view Submit(trip: TripDetail) {
  live decision = calls.deciding_on(trip.quote)
  live obstacle: Text? = if trip.questions.any(answer_form.is_unsaved) {
    "Save your answers first."
  } else {
    trip.obstacle
  }

  <button
    class="primary"
    disabled={@obstacle is not none}
    on.click={
      await Server.submitting.submit(@decision.seen)
      toasts.show("Your claim has been submitted.", kind: :success)
    }
  >
    <Icon name={icons.send}/>"Submit for approval"
  </button>
  if @obstacle is some(reason) { <small class="muted">{reason}</small> }
}

view Withdraw(version: Version) {
  live decision = calls.deciding_on(version)

  <button on.click={await Server.submitting.withdraw(@decision.seen)}>
    <Icon name={icons.undo_2}/>"Withdraw to change it"
  </button>
}

pub view Delete(version: Version) {
  live decision = calls.deciding_on(version)
  live detail = if version.steps > 0 {
    "Approvers will still see what you submitted, marked as withdrawn."
  } else {
    "This can't be undone."
  }

  <button
    class="ghost"
    on.click={
      if await dialog.confirm(
        "Delete this trip?",
        detail: @detail,
        accept: "Delete the trip",
        is_destructive: true,
      ) {
        await Server.submitting.delete(@decision.seen)
        router.replace("/")
      }
    }
  >
    "Delete"
  </button>
}
