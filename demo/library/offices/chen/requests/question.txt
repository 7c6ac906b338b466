urgent
Hansard 412, pp. 49-50
