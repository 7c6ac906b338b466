Hansard 412, pp. 46-49
Acts of 1998, p. 12
