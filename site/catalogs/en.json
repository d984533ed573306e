{
  "text: This changed to “{text}” while you were editing.": "While you were editing, this changed to “\u2068{text}\u2069”."
}
