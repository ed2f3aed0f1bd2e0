# Translator Chapter Mail Drop

A POP3 server (RFC 1939) where translators collect chapters and editors' questions.
