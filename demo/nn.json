{
  "felles.dager": "{dager, plural, one {éin dag} other {# dagar}}",
  "felles.meldekort": "meldekortet",
  "forside.hilsen": "Hei, {namn}!",
  "forside.ordliste": "Vanskelege ord? Sjå ordlista.",
  "forside.varsler": "{antall, plural, =0 {Du har ingen nye varsel} one {Du har eitt nytt varsel} other {Du har # nye varsel}}.",
  "klage.frist": "Klagefristen er seks veker. {@klage.hjelp}",
  "klage.rett": "Du kan klage på vedtaket. {@klage.frist}",
  "meldekort.frist": "Send {@felles.meldekort} innan {frist, date}.",
  "meldekort.uke": "Dette er di {uke}. veke.",
  "soknad.barn": "{rolle, select, mor {Du er mor til} far {Du er far til} other {Du har omsorg for}} {barn, plural, one {eitt barn} other {# barn}}.",
  "soknad.mottatt": "Takk, {navn}. Vi har fått søknaden din. {@felles.kontakt}",
  "soknad.send": "Send søknaden",
  "utbetaling.neste": "Du får {beløp, number, currency} for {@felles.dager}.",
  "utbetaling.skatt": "Vi har trekt {beløp, number, currency i skatt."
}
