Hansard 412, pp. 44-50
Acts of 1998, p. 12
