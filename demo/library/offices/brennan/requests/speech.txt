Hansard 412, p. iv
Hansard 412, pp. 45-46
