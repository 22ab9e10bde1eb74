fn unquoted(message: Str) -> Text {
  lines = message.split(';').map(text => Pasted { number: 0, text })
  unquote(lines).map(line => line.text.trim()).join(";")
}

test unquoted {
  "> 0-5ms #;> > 5ms #;>" => "0-5ms #;> 5ms #;"
  ">> a;> > b;> c;d"      => "a;b;c;d"
  "0-5ms #;> 5ms #"       => "0-5ms #;> 5ms #"
  "> a;>= 5ms #"          => "> a;>= 5ms #"
}
