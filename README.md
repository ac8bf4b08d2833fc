# provision

Makes a directory's users, groups and roles match a text file.

## The accounts file
    user NAME EMAIL [FULL NAME]
    group NAME
    role NAME
    member USER of GROUP
    grant ROLE on RESOURCE to GROUP
