# Last call for draft-widgets-02

<cy1@example.org> "16 bytes" is answered by <bob2@example.org> because -03 changed the limit
<ann1@example.org> "pose as a widget" is not answered by <bob1@example.org>
<ann2@example.org> is checked because Dee sent that to Ann alone
