A wall is {L = 20 to 40 step 5} cm thick, has an area of {A = 2.0 to 6.0 step 0.5} m² and conducts {k = 0.72} W/(m·K). Its faces are at {Ti = 80 to 180 step 5} °C and {To = 0 to 40} °C. Find (a) its resistance, (b) the heat loss and (c) the temperature {x = 5 to 15} cm from the hot face.
---
answer R = L / 100 / (k * A) [K/W], round 2 figures
mistake Left the thickness in cm: L / (k * A)
mistake Forgot the area: L / 100 / k

answer Q = (Ti - To) / R [W]
mistake Added the temperatures: (Ti + To) / R

let drop = Q * x / 100 / (k * A)
answer T = Ti - drop [°C], round 1 place, gap 0.5
mistake Began at the cold face: To + drop

limit 300 <= Q <= 3000
versions 30
