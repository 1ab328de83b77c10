// Figures, as the reader's language writes them.
import locale

pub fn money(centavos: Int) -> Text { locale.money_minor(centavos, "BRL") }
