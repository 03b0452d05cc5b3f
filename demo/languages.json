{
  "source": "nb",
  "fallbacks": { "pl": ["en"], "uk": ["en"] }
}
