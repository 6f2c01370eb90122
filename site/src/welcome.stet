// What a visitor sees: what the app is for, and the form to sign in.
import ../../share/meals { Meal }
import ./sign_in { SignInForm }
import ./wording { MealIcon }

pub view Welcome() {
  <div class="welcome">
    <div class="plates">
      for meal in Meal.all { <span class={meal.name}><MealIcon meal={meal}/></span> }
    </div>
    <h1>"Daily Allowance"</h1>
    <p class="muted">
      "Say when you left, where you stayed and which meals were provided. There are no receipts to add up."
    </p>
  </div>
  <SignInForm/>
}
