Mir Taqi Mir

hasti apni habab ki si hai
ye numaish sarab ki si hai

nazuki us ke lab ki kya kahiye
pankhuri ik gulab ki  si hay
