# offside

A Stet package that sits between a lexer and a parser, and turns indentation into open, close and separator tokens.
