letter
ch
dd
ff
ng
ll
ph
rh
th
