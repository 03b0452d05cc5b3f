{
  "felles.dager": "{dager, plural, one {один день} few {# дні} many {# днів} other {# дня}}",
  "felles.kontakt": "Якщо маєте запитання, телефонуйте: {@felles.telefon}.",
  "forside.hilsen": "Вітаємо, {navn}!",
  "forside.varsler": "{antall, plural, =0 {У вас немає нових сповіщень} one {У вас # нове сповіщення} few {У вас # нові сповіщення} many {У вас # нових сповіщень} other {У вас # нового сповіщення}}.",
  "klage.hjelp": "Ми можемо допомогти. {@klage.rett}",
  "klage.rett": "Ви можете оскаржити рішення. {@klage.frist}",
  "meldekort.frist": "Надішліть {@felles.meldekort} до {frist, date}.",
  "meldekort.uke": "Це ваш {uke}-й тиждень.",
  "soknad.mottatt": "Дякуємо, {navn}. Ми отримали вашу заяву. {@felles.kontakt}",
  "soknad.send": "Надіслати заяву",
  "utbetaling.neste": "Ви отримаєте {beløp, number, currency} за {@felles.dager}."
}
