// How the scripts that clear grids report a wrong answer.

pub data Wrong { grid: Text, what: Text }
