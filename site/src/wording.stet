// How amounts, dates and meals are shown.
import icons { Icon }
import locale
import ../../share/meals { Meal }
import ../../share/rates { Amount }

// This keeps both decimals in any currency, so that the amounts on a screen add up to its total.
pub fn money(amount: Amount, currency: Str) -> Text { locale.money(amount, currency, decimals: 2) }

pub view MealIcon(meal: Meal) {
  match meal {
    :breakfast => <Icon name={icons.coffee}/>
    :lunch => <Icon name={icons.sandwich}/>
    :dinner => <Icon name={icons.soup}/>
  }
}
