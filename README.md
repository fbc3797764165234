# Poles for the Big Top
A deduction puzzle for the terminal. Place tent poles of different heights so that the drooping canvas meets every measurement on the ground plan.
