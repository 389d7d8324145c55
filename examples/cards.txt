Either/or:a fragment of life/Søren Kierkegaard.--2nd ed.--
[London:Penguin],c1992.

Star trek: Voyager/by Paul Ruditis.--New York:Pocket Books,2003.
