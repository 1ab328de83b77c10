// Figures, as the reader's language writes them.
import locale

pub fn money(centavos: Int) -> Text { locale.money_minor(centavos, "BRL") }

pub fn deadline_text(deadline: Moment) -> Text { locale.date_time(deadline, date_style: :long) }
