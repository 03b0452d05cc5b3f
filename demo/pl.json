{
  "felles.dager": "{dager, plural, one {jeden dzień} few {# dni} many {# dni} other {# dnia}}",
  "felles.meldekort": "kartę zgłoszeniową",
  "forside.hilsen": "Dzień dobry, {navn}!",
  "forside.ordliste": "",
  "forside.varsler": "{antall, plural, =0 {Nie masz nowych powiadomień} one {Masz jedno nowe powiadomienie} other {Masz # nowych powiadomień}}.",
  "klage.frist": "Termin odwołania wynosi sześć tygodni.",
  "klage.hjelp": "Możemy Ci pomóc. {@klage.rett}",
  "klage.rett": "Możesz odwołać się od decyzji. {@klage.frist}",
  "meldekort.uke": "To Twój {uke}. tydzień.",
  "soknad.mottatt": "Dziękujemy, {navn}. Otrzymaliśmy Twój wniosek. {@felles.kontakt}",
  "soknad.send": "Wyślij wniosek",
  "utbetaling.neste": "Otrzymasz {dager, plural, one {{beløp, number, currency} za jeden dzień} few {wypłatę za # dni} many {{beløp, number, currency} za # dni} other {{beløp, number, currency} za # dnia}}.",
  "utbetaling.skatt": "Potrąciliśmy {beløp, number, currency} podatku."
}
